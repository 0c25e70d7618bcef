// The street: a canvas, with the controls that belong to it laid over the top.
import browser
import ./picture/easel { Easel }

fn animate(canvas: HTMLCanvasElement) {
  easel = Easel(canvas)
  loop { easel.paint(await Window.next_frame() / 1000.0) }
}

pub view Stage() {
  <div class="stage">
    <canvas
      role="img"
      aria-label="A rainy street at night, seen from above"
      on.mount={await animate(element)}
    ></canvas>
  </div>
}
