.color-field { display: grid; gap: 0.3rem; }
.color-field input { width: 100%; max-width: none; }

/* The height is fixed, so that a message never moves a page from under the pointer. */
.color-field small { height: 2.8em; overflow-y: auto; font-size: 0.8rem; line-height: 1.4; overflow-wrap: anywhere; }
.color-field .warning { display: block; }
