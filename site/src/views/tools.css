.tools { display: flex; }
.tools > button { color: var(--faint); }
.tools > button:hover { color: var(--ink); }
