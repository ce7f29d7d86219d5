import ../color { Pixel }

// A pebble of one color. Its parent sets `--swatch-size`.
pub view Swatch(color: Pixel) {
  <span class="swatch" style.background-color="rgb({color.red} {color.green} {color.blue})"></span>
}
