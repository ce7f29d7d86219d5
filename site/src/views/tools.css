.tools { display: flex; }
.tools > button { color: var(--faint); }
.tools > button:hover { color: var(--ink); }

@media (width > 35rem) and (max-height: 30rem) {
  .wide-only { display: none; }
}
