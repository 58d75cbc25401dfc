import browser
import ./paint/picture { paint_picture }
import ./rules/dive { Dive }
import ./rules/wrecks { wrecks }

fn animate(canvas: HTMLCanvasElement) {
  pen = canvas.get_context("2d") else return
  dive = Dive(wrecks[0])
  loop {
    now = await Window.next_frame()
    paint_picture(pen, wrecks[0], dive, now / 1000.0)
  }
}

view Page() {
  <main>
    <canvas
      width="900"
      height="760"
      role="img"
      aria-label="The sea"
      on.mount={await animate(element)}
    ></canvas>
  </main>
}
