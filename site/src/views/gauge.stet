// A scale of correction, with a bar out to a score and a pebble for each pick.
import ../logbook { Pick }
import ../ties { ties_in }
import ./swatch { Swatch }

pub view Gauge(correction: Int, picks: List<Pick>) {
  live ties = ties_in(picks)
  live tiers = @ties.map(tie => tie.tier + 1).max() else 0

  <div class="gauge" aria-hidden="true" style.--tiers={@tiers}>
    <span
      class="bar"
      style.left="{position(min(correction, 0))}%"
      style.right="{100.0 - position(max(correction, 0))}%"
    ></span>
    for mark in [0, 50, 100] {
      <span class="mark" class.guess={mark == 50} style.left="{position(mark)}%"></span>
    }
    for tie in @ties {
      <span class="tie" style.left="{position(tie.score)}%" style.--tier={tie.tier}>
        <b>{tie.label()}</b>
      </span>
    }
    for i, pick in picks key i {
      <span class="pick" style.left="{position(pick.correction)}%">
        <Swatch color={pick.color}/>
      </span>
    }
  </div>
}

pub view Legend() {
  <div class="legend">
    <span style.left="{position(0)}%">"0%" <br/> "decoy"</span>
    <span style.left="{position(50)}%">"50%" <br/> "guessing"</span>
    <span style.left="{position(100)}%">"100%" <br/> "true gray"</span>
  </div>
}

// The scale runs from -50% to 150%, which has room for every stone.
fn position(correction: Int) -> F64 { F64(correction + 50) / 2.0 }
