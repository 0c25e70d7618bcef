// The street: a canvas, with the controls that belong to it laid over the top.
import browser
import ./dashes { Dashes }
import ./gantry { Gantry }
import ./picture/easel { Easel }
import ./player
import ./shops { Shops }
import ./signpost { Signpost }

fn animate(canvas: HTMLCanvasElement) {
  easel = Easel(canvas)
  loop {
    var frame = player.frame_at(await Window.next_frame())
    if Window.matches_media("(prefers-reduced-motion: reduce)") { frame.calm() }
    easel.paint(frame)
  }
}

pub view Stage() {
  <div class="scene">
    <div class="stage">
      <canvas
        role="img"
        aria-label="A rainy street at night, seen from above"
        on.mount={await animate(element)}
      ></canvas>
      <Gantry/>
      <Dashes/>
      <Shops/>
    </div>
    <Signpost/>
  </div>
}
