// How far a scene has got, and the light's slow turn to white once a stone has been picked.
import ../light { fully_white }
import ../pace { Pace }
import ../plate { Stone }
import ../survey { Survey }
import ../weather { Weather }
import ./easel { Lamp, easel }

// The stone is the one that was picked.
pub type Stage = picking | revealing(Stone) | revealed(Stone, Survey)

// Waits for the next frame, and gives its time in milliseconds.
fn next_frame() -> Int { (await Window.next_frame()).to_int_clamped() }

// `on.relight` asks for the picture in another light.
pub helper playthrough(own_sky: Weather, picked: Stone?, easel: easel, on.relight: Lamp) {
  var is_reveal_over = false

  pub live stage: Stage = match (picked, easel.loading) {
    (none, _) => :picking
    (some(stone), :done(survey)) if @is_reveal_over => :revealed(stone, survey)
    (some(stone), _) => :revealing(stone)
  }

  task turn_light_white {
    run while picked is not none and easel.loading is :done(_)

    var last_frame = await next_frame(), pace = Pace()
    while pace.whiteness() < fully_white {
      now = await next_frame()
      if easel.is_showing { pace.advance(now - last_frame) }
      last_frame = now
      on.relight(Lamp { sky: own_sky, whiteness: pace.whiteness() })
    }

    @is_reveal_over = true
  }

  // A pick can be lost while its scene is showing, as when the site's data is cleared.
  task keep_light_colored {
    run while picked is none

    on.relight(Lamp { sky: own_sky })
    @is_reveal_over = false
  }
}
