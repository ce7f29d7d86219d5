.tools { display: flex; }
.tools > button { color: var(--faint); }
.tools > button:hover { color: var(--ink); }
h2 { outline: none; }

@media /* sideways */ (width > 35rem) and (max-height: 30rem) {
  .wide-only { display: none; }
}
