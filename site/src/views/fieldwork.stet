// One scene, from the first look to the end of its reveal.
import browser
import worker
import ../color { Pixel }
import ../compose { Outcrop, usual_heap_limit }
import ../darkroom
import ../expedition
import ../light { Whiteness, fully_white }
import ../logbook { Pick }
import ../pace { Pace }
import ../search { Search }
import ../survey { Survey }
import ../weather { Weather }
import ./briefing { Briefing }
import ./debriefing { Debriefing }
import ./stones { Markers, Targets }

table Trouble | message: Str {
  not_loaded  | "The scene couldn't be loaded. Try again, or reload the page."
  not_found   | "No fair heap of stones has turned up here yet."
}

// When the browser's graphics restart, a canvas is lost for a while, and then comes back blank.
type CanvasState = blank | drawn | lost

// Waits for the next frame, and gives its time in milliseconds.
fn next_frame() -> Int { (await Window.next_frame()).to_int_clamped() }

// `scene` counts from 0, and `finish` is the label of the button that leaves the last one.
pub view Fieldwork(
  outcrop: Outcrop,
  scene: Int,
  scene_count: Int,
  finish: Str,
  pick: Pick?,
  is_current: Bool,
  on.pick: Pick,
  on.next,
) {
  // This is none until the first picture has been drawn.
  var survey: Survey? = none
  var canvas_state = CanvasState.blank
  var trouble: Trouble? = none
  var retries = 0
  var whiteness: Whiteness = 0
  var is_revealed = false
  var sky: Weather = outcrop.weather

  // Each stone's screen color under the sky that was last drawn.
  var seen = List<Pixel>()

  live is_sky_known = outcrop.station.has(:sky) or pick is not none
  live sky_name = if @is_sky_known { outcrop.weather.title } else { "Unknown sky" }
  live light_description = if @is_sky_known {
    @sky.description
  } else {
    outcrop.light_description()
  }

  // Draws the scene again whenever the light has changed, or the canvas is blank. A slow device
  // skips the steps between. It returns only if there's no scene to draw.
  fn keep_drawing(canvas: HTMLCanvasElement) -> Trouble {
    pen = canvas.get_context("2d") else return :not_loaded
    canvas.on_contextlost(_ => @canvas_state = :lost)
    canvas.on_contextrestored(_ => @canvas_state = :blank)

    // An outcrop's heaps always come in one order, so a retry has to go farther down the list.
    (wanted, heap_limit) = (outcrop, Search.heap_limit() + @retries * usual_heap_limit)
    var room = await worker.keep(() => darkroom.open(wanted, heap_limit)) else return :not_loaded
    found = await room.run(it => it?.survey()) else return :not_found
    var lit_by = outcrop.weather, colors = found.specimens.map(it => it.seen)
    loop {
      (chosen, drawn) = (@sky, @whiteness)
      if chosen != lit_by {
        colors = await room.run((edit it) => it?.try_sky(chosen)) else return :not_found
        lit_by = chosen
      }

      bytes = await room.run(it => it?.picture(drawn)) else return :not_found
      pen.put_image_data(ImageData(Uint8ClampedArray(bytes), darkroom.width), 0, 0)
      if @canvas_state == :blank { @canvas_state = :drawn }
      @seen = colors
      if @survey is none { @survey = found }
      await until @whiteness != drawn or @sky != chosen or @canvas_state == :blank
    }
  }

  // This replaces the canvas, which starts its drawing again.
  fn try_again() {
    @trouble = none
    @canvas_state = :blank
    @retries += 1
  }

  fn choose_sky(weather: Weather) {
    claim never uses Storage

    @sky = weather
    @whiteness = 0
  }

  task turn_light_white {
    run while pick is not none and @survey is not none

    var last_frame = await next_frame(), pace = Pace()
    while @whiteness < fully_white {
      now = await next_frame()
      if @canvas_state == :drawn { pace.advance(now - last_frame) }
      last_frame = now
      @whiteness = pace.whiteness()
    }

    @is_revealed = true
  }

  // A pick can be lost while its scene is showing, as when the site's data is cleared.
  task keep_light_colored {
    run while pick is none

    @sky = outcrop.weather
    @whiteness = 0
    @is_revealed = false
  }

  <section class="fieldwork" hidden={not is_current}>
    <div class="stage">
      <canvas
        key={@retries}
        width={darkroom.width}
        height={darkroom.height}
        role="img"
        aria-label="A heap of stones under {@light_description}"
        on.mount={@trouble = await keep_drawing(element)}
      ></canvas>
      if @survey is some(survey) {
        if @canvas_state != :drawn {
          <p class="notice" role="alert">
            "The picture can't be shown just now. If it doesn't come back by itself, reload the page."
          </p>
        } else if pick is some(made) {
          <Markers survey={survey} picked={made.stone} is_revealed={@is_revealed}/>
        } else if is_current {
          <Targets survey={survey} on.pick={on.pick(survey.pick(value))}/>
        }
      } else if @trouble is some(trouble) {
        <div class="notice">
          <p role="alert">{trouble.message}</p>
          <button on.click={try_again()}>"Try again"</button>
        </div>
      } else {
        <p class="notice" role="status">"Walking to the outcrop…"</p>
      }
    </div>
    if is_current and @trouble is none {
      <div class="panel">
        if expedition.is_damaged {
          <p class="damage" role="alert">
            "Your saved progress couldn't be read, so this is a new expedition."
          </p>
        }
        <p class="eyebrow">"Scene {scene + 1} of {scene_count} · {@sky_name}"</p>
        if @is_revealed and @survey is some(survey) and pick is some(made) {
          <Debriefing
            survey={survey}
            picked={made.stone}
            seen={@seen}
            sky={@sky}
            whiteness={edit @whiteness}
            on.choose={choose_sky(value)}
          />
          <div class="onward">
            // In a short window, `autofocus` would scroll the answer out of sight.
            <button
              class="primary"
              aria-describedby="score"
              on.mount={element.focus(prevent_scroll: true)}
              on.click={on.next()}
            >
              if scene + 1 == scene_count { {finish} } else { "Next scene" }
            </button>
          </div>
        } else if pick is not none {
          <h2 role="status">"Turning the light white…"</h2>
          <p>"Keep your eye on your stone. Nothing is changing but the sun and the sky."</p>
          <progress aria-label="White light" max={fully_white} value={@whiteness}></progress>
        } else {
          <Briefing outcrop={outcrop}/>
        }
      </div>
    }
  </section>
}
