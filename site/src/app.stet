import browser
import ./paint/brush { scene_height, scene_width }
import ./paint/scene { Scene }
import ./rules/glacier { Glacier }

var glacier = Glacier(u32(Random.below(1_000_000)))

fn animate(canvas: HTMLCanvasElement) {
  pen = canvas.get_context("2d") else return
  var scene = Scene(@glacier), last_frame = await Window.next_frame()
  loop {
    now = await Window.next_frame()
    scene.follow(@glacier, F64(@glacier.hour), (now - last_frame) / 1000.0)
    scene.paint(pen, @glacier)
    last_frame = now
  }
}

view Page() {
  <main>
    <canvas
      id="glacier"
      width={scene_width}
      height={scene_height}
      role="img"
      aria-label="The glacier"
      on.mount={await animate(element)}
    ></canvas>
  </main>
}
