.swatch {
  display: inline-block;
  flex: none;
  width: var(--swatch-size);
  height: var(--swatch-size);
  border-radius: var(--pebble);
  vertical-align: middle;
  forced-color-adjust: none;
}
