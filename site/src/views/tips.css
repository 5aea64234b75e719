.panel { gap: 0.5rem; }
#tips-title { font-size: 0.95rem; }
.tip { display: flex; gap: 0.8rem; align-items: center; justify-content: space-between; }
.tip, p { font-size: 0.85rem; text-wrap: balance; }
button { flex: none; background: var(--free); color: white; font-weight: 600; }
