// Keeps a canvas as sharp as the screen, and paints each frame on it from the ground up.
import browser
import ./backdrop { draw_backdrop }
import ./festival { draw_festival }
import ./flock { draw_flock }
import ./frame { Frame }
import ./lanes { draw_traffic, draw_traffic_light }
import ./neon { draw_signs }
import ./pen { CanvasPen }
import ./walnuts { draw_sparks, draw_walnuts }
import ./weather { draw_rain }

pub type Easel { canvas: HTMLCanvasElement, backdrop: HTMLCanvasElement }

pub fn Easel.new(canvas: HTMLCanvasElement) -> Easel {
  backdrop = document.create_element("canvas")
  backdrop.width = 1

  // A browser that has restarted its graphics hands each canvas back blank.
  backdrop.on_contextrestored(_ => paint_backdrop(backdrop))
  Easel { canvas, backdrop }
}

pub fn Easel.paint(self, frame: Frame) {
  @fit()
  pen = CanvasPen.on(@canvas) else return
  pen.paste(@backdrop)
  draw_signs(pen, frame)
  draw_festival(pen, frame)
  draw_traffic_light(pen, frame.road.phase.light())
  draw_walnuts(pen, frame)
  draw_traffic(pen, frame)
  draw_sparks(pen, frame)
  draw_flock(pen, frame)
  draw_rain(pen, frame.seconds)
}

fn Easel.fit(self) {
  // Finer than this costs more than it shows.
  sharpness = min(window.device_pixel_ratio, 2.0)
  width = (F64(@canvas.client_width) * sharpness).to_int_clamped(low: 1)
  height = (F64(@canvas.client_height) * sharpness).to_int_clamped(low: 1)
  if width == @backdrop.width and height == @backdrop.height { return }
  for canvas in [@canvas, @backdrop] {
    canvas.width = width
    canvas.height = height
  }

  paint_backdrop(@backdrop)
}

fn paint_backdrop(backdrop: HTMLCanvasElement) {
  if CanvasPen.on(backdrop) is some(pen) { draw_backdrop(pen) }
}
