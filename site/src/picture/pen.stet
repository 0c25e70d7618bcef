// The few strokes that the whole picture is made of.
import browser
import math { tau }
import ./colors { Color, white }
import ./layout

// It's a trait so that tests can measure what's drawn.
pub trait Pen {
  transformed(self, x: F64, y: F64, turn: F64, scale: F64, draw: fn())

  // Draws the right way up, whichever way the street runs.
  upright(self, draw: fn())
  faintly(self, opacity: F64, draw: fn())

  // Draws in light, which adds to what's under it.
  shining(self, draw: fn())

  // Here and below, an outline is written as an SVG path.
  inside(self, outline: Str, draw: fn())
  fill(self, outline: Str, color: Color)
  stroke(self, outline: Str, color: Color, thickness: F64)
  rounded_box(self, x: F64, y: F64, width: F64, height: F64, color: Color, corner: F64)
  disc(self, x: F64, y: F64, radius: F64, color: Color)
  ring(self, x: F64, y: F64, radius: F64, color: Color, thickness: F64)
  line(self, x: F64, y: F64, to_x: F64, to_y: F64, color: Color, thickness: F64)

  // Draws many level lines of one color. Each is an x, a y and a length.
  hatch(self, lines: [(F64, F64, F64)], color: Color, thickness: F64)

  // An oval of color that fades away toward its edge.
  glow(self, x: F64, y: F64, reach_x: F64, reach_y: F64, color: Color)
}

// Draws with the origin moved to a point, and then turned and scaled.
pub fn Pen.at(self, x: F64, y: F64, draw: fn(), turn: F64 = 0.0, scale: F64 = 1.0) {
  @transformed(x, y, turn, scale, draw)
}

pub fn Pen.box(self, x: F64, y: F64, width: F64, height: F64, color: Color, corner: F64 = 0.0) {
  @rounded_box(x, y, width, height, color, corner)
}

// A glass tube, whose core turns white as its brightness nears 1.
pub fn Pen.neon(self, outline: Str, color: Color, brightness: F64) {
  @stroke(outline, color.faded(0.22 * brightness), 8.0)
  @stroke(outline, color.faded(0.5 + 0.5 * brightness), 2.8)
  @stroke(outline, white.faded(brightness * brightness), 1.2)
}

pub type CanvasPen { context: CanvasRenderingContext2D, is_on_end: Bool }

// Gives a pen that draws in the picture's units, whatever the canvas's size. On a tall canvas the
// axes are swapped, so that the traffic runs downward.
pub fn CanvasPen.on(canvas: HTMLCanvasElement) -> CanvasPen? {
  context = try canvas.get_context("2d")
  zoom = F64(max(canvas.width, canvas.height)) / layout.width
  is_on_end = canvas.height > canvas.width
  if is_on_end {
    context.set_transform(0, zoom, zoom, 0, 0, -layout.left * zoom)
  } else {
    context.set_transform(zoom, 0, 0, zoom, -layout.left * zoom, 0)
  }

  context.line_cap = :round
  context.line_join = :round
  CanvasPen { context, is_on_end }
}

pub CanvasPen is Pen {
  fn transformed(self, x: F64, y: F64, turn: F64, scale: F64, draw: fn()) {
    @context.save()
    @context.translate(x, y)
    @context.rotate(turn)
    @context.scale(scale, scale)
    draw()
    @context.restore()
  }

  fn upright(self, draw: fn()) {
    @context.save()
    if @is_on_end { @context.transform(0, 1, 1, 0, 0, 0) }
    draw()
    @context.restore()
  }

  fn faintly(self, opacity: F64, draw: fn()) {
    @context.save()
    @context.global_alpha = opacity.clamp(0.0, 1.0)
    draw()
    @context.restore()
  }

  fn shining(self, draw: fn()) {
    @context.save()
    @context.global_composite_operation = :lighter
    draw()
    @context.restore()
  }

  fn inside(self, outline: Str, draw: fn()) {
    @context.save()
    @context.clip(Path2D(outline))
    draw()
    @context.restore()
  }

  fn fill(self, outline: Str, color: Color) {
    @context.fill_style = color.css()
    @context.fill(Path2D(outline))
  }

  fn stroke(self, outline: Str, color: Color, thickness: F64) {
    @set_stroke(color, thickness)
    @context.stroke(Path2D(outline))
  }

  fn rounded_box(self, x: F64, y: F64, width: F64, height: F64, color: Color, corner: F64) {
    @context.fill_style = color.css()
    @context.begin_path()
    @context.round_rect(x, y, width, height, corner)
    @context.fill()
  }

  fn disc(self, x: F64, y: F64, radius: F64, color: Color) {
    @context.fill_style = color.css()
    @context.begin_path()
    @context.arc(x, y, radius, 0, tau)
    @context.fill()
  }

  fn ring(self, x: F64, y: F64, radius: F64, color: Color, thickness: F64) {
    @set_stroke(color, thickness)
    @context.begin_path()
    @context.arc(x, y, radius, 0, tau)
    @context.stroke()
  }

  fn line(self, x: F64, y: F64, to_x: F64, to_y: F64, color: Color, thickness: F64) {
    @set_stroke(color, thickness)
    @context.begin_path()
    @context.move_to(x, y)
    @context.line_to(to_x, to_y)
    @context.stroke()
  }

  fn hatch(self, lines: [(F64, F64, F64)], color: Color, thickness: F64) {
    @context.fill_style = color.css()
    for (x, y, length) in lines { @context.fill_rect(x, y, length, thickness) }
  }

  fn glow(self, x: F64, y: F64, reach_x: F64, reach_y: F64, color: Color) {
    gradient = @context.create_radial_gradient(0, 0, 0, 0, 0, 1)
    gradient.add_color_stop(0, color.css())
    gradient.add_color_stop(0.45, color.faded(0.35).css())
    gradient.add_color_stop(1, color.faded(0.0).css())
    @context.save()
    @context.transform(reach_x, 0, 0, reach_y, x, y)
    @context.fill_style = gradient
    @context.fill_rect(-1, -1, 2, 2)
    @context.restore()
  }
}

// Covers the whole picture with another canvas.
pub fn CanvasPen.paste(self, canvas: HTMLCanvasElement) {
  @context.save()
  @context.reset_transform()
  @context.draw_image(canvas, 0, 0)
  @context.restore()
}

fn CanvasPen.set_stroke(self, color: Color, thickness: F64) {
  @context.stroke_style = color.css()
  @context.line_width = thickness
}
