.color-field { display: grid; gap: 0.3rem; }
.color-field input { width: 100%; max-width: none; }
.color-field small { font-size: 0.8rem; overflow-wrap: anywhere; }
