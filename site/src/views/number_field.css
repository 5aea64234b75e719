/* A message can be placed against the form, so that it takes no room. */
form { position: relative; gap: 0; margin: 0; }
input { width: 100%; min-width: 0; }
