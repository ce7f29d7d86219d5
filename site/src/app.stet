import browser
import site
import worker
import ./compose { Outcrop }
import ./darkroom

const config = site.Config { base: "./", wasm: ["site/src/darkroom"] }

var is_drawn = false

fn draw(canvas: HTMLCanvasElement) {
  pen = canvas.get_context("2d") else return
  var room = await worker.keep(() => darkroom.open(Outcrop {
    seed: 1,
    station: :camp,
    weather: :red_dust,
  })) else return

  bytes = await room.run(it => it.picture(0))
  pen.put_image_data(ImageData(Uint8ClampedArray(bytes), darkroom.width), 0, 0)
  @is_drawn = true
}

view Page() {
  <main aria-busy={not @is_drawn}>
    <canvas
      width={darkroom.width}
      height={darkroom.height}
      role="img"
      aria-label="A heap of stones"
      on.mount={await draw(element)}
    ></canvas>
  </main>
}
