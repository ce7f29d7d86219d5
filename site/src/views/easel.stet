// A scene's picture: loading it, drawing it in the lamp's light, and saying why when there's none.
import browser
import worker
import ../color { Pixel }
import ../compose { Outcrop, usual_heap_limit }
import ../darkroom
import ../light { Whiteness }
import ../search { Search }
import ../survey { Survey }
import ../weather { Weather }

// The light that the picture is to be drawn in.
pub data Lamp { sky: Weather, whiteness: Whiteness = 0 }

table Trouble | message: Str {
  not_loaded  | "The scene couldn't be loaded. Try again, or reload the page."
  not_found   | "No fair heap of stones has turned up here yet."
}

// A scene is done once its first picture has been drawn.
pub type Loading = under_way | failed(Trouble) | done(Survey)

// When the browser's graphics restart, a canvas is lost for a while, and then comes back blank.
type CanvasState = blank | drawn | lost

pub helper easel(outcrop: Outcrop, lamp: Lamp) {
  pub var loading = Loading.under_way
  pub var retries = 0
  var canvas_state = CanvasState.blank

  // Each stone's screen color under the sky that was last drawn.
  pub var seen = List<Pixel>()

  pub live is_showing = @canvas_state == :drawn

  pub fn draw_on(canvas: HTMLCanvasElement) { @loading = :failed(await keep_drawing(canvas)) }

  // Draws the scene again whenever the lamp has changed, or the canvas is blank. A slow device
  // skips the steps between. It returns only if there's no scene to draw.
  fn keep_drawing(canvas: HTMLCanvasElement) -> Trouble {
    pen = canvas.get_context("2d") else return :not_loaded
    canvas.on_contextlost(_ => @canvas_state = :lost)
    canvas.on_contextrestored(_ => @canvas_state = :blank)

    // An outcrop's heaps always come in one order, so a retry has to go farther down the list.
    (wanted, heap_limit) = (outcrop, Search.heap_limit() + @retries * usual_heap_limit)
    var room = await worker.keep(() => darkroom.open(wanted, heap_limit)) else return :not_loaded
    found = await room.run(it => it?.survey()) else return :not_found
    var lit_by = outcrop.weather, colors = found.specimens.map(it => it.seen)
    loop {
      drawn = lamp
      if drawn.sky != lit_by {
        colors = await room.run((edit it) => it?.try_sky(drawn.sky)) else return :not_found
        lit_by = drawn.sky
      }

      bytes = await room.run(it => it?.picture(drawn.whiteness)) else return :not_found
      pen.put_image_data(ImageData(Uint8ClampedArray(bytes), darkroom.width), 0, 0)
      if @canvas_state == :blank { @canvas_state = :drawn }
      @seen = colors
      if @loading is :under_way { @loading = :done(found) }
      await until lamp != drawn or @canvas_state == :blank
    }
  }

  // This replaces the canvas, which starts its drawing again.
  pub fn try_again() {
    @loading = :under_way
    @canvas_state = :blank
    @retries += 1
  }
}

// `overlay` is laid over the picture for as long as that can be seen.
pub view Easel(easel: easel, description: Str, overlay: view(Survey)) {
  <div class="easel">
    <canvas
      key={easel.retries}
      width={darkroom.width}
      height={darkroom.height}
      role="img"
      aria-label={description}
      on.mount={await easel.draw_on(element)}
    ></canvas>
    match easel.loading {
      :under_way => <p class="notice" role="status">"Walking to the outcrop…"</p>
      :failed(trouble) => <div class="notice">
        <p role="alert">{trouble.message}</p>
        <button on.click={easel.try_again()}>"Try again"</button>
      </div>
      :done(survey) if easel.is_showing => overlay(survey)
      :done(_) => <p class="notice" role="alert">
        "The picture can't be shown just now. If it doesn't come back by itself, reload the page."
      </p>
    }
  </div>
}
