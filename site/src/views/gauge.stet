// A scale of correction, with a bar out to a score and pebbles for the picks.
import ../pebbles { Pebble }
import ./swatch { Swatch }

pub view Gauge(correction: Int, pebbles: List<Pebble>) {
  live shared = pebbles.filter(pebble => pebble.has_label())
  live tiers = @shared.map(pebble => pebble.tier + 1).max() else 0

  <div class="gauge" aria-hidden="true" style.--tiers={@tiers}>
    <span
      class="bar"
      style.left="{position(min(correction, 0))}%"
      style.right="{100.0 - position(max(correction, 0))}%"
    ></span>
    for mark in [0, 50, 100] {
      <span class="mark" class.guess={mark == 50} style.left="{position(mark)}%"></span>
    }
    for pebble in @shared {
      <span class="count" style.left="{position(pebble.score)}%" style.--tier={pebble.tier}>
        <b>{pebble.label()}</b>
      </span>
    }
    for pebble in pebbles {
      <span class="pick" style.left="{position(pebble.score)}%">
        <Swatch color={pebble.color}/>
      </span>
    }
  </div>
}

pub view Legend() {
  <div class="legend">
    <span style.left="{position(0)}%">"0%" <br/> "decoy"</span>
    <span style.left="{position(50)}%">"50%" <br/> "guessing"</span>
    <span style.left="{position(100)}%">"100%" <br/> "true gray"</span>
  </div>
}

// The scale runs from -50% to 150%, which has room for every stone.
fn position(correction: Int) -> F64 { F64(correction + 50) / 2.0 }
