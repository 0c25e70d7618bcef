// A pen that measures what's drawn, so that tests needn't keep their own copies of any sizes.
import vectors { Vec2 }
import ./colors { Color, night }
import ./pen { Pen }

type Point = Vec2<F64>

pub data Bounds { left: F64, right: F64, top: F64, bottom: F64 }

pub fn Bounds.middle(self) -> Point { point((@left + @right) / 2.0, (@top + @bottom) / 2.0) }

// One stroke of the pen. It's within `radius` of the polygon that encloses its points.
pub data Mark { points: List<Point>, radius: F64, color: Color, is_light: Bool = false }

pub fn bounds_of(marks: [Mark]) -> Bounds {
  require not marks.is_empty()

  var low = marks[0].points[0], high = low
  for mark in marks {
    margin = point(mark.radius, mark.radius)
    for corner in mark.points {
      low = low.min(corner - margin)
      high = high.max(corner + margin)
    }
  }

  Bounds { left: low.x, right: high.x, top: low.y, bottom: high.y }
}

pub fn marks_of(draw: fn(TracingPen)) -> List<Mark> {
  draw(TracingPen {})
  Paper.tear_off()
}

// How far a thing reaches, leaving out the light that it gives and the shadow that it casts.
pub fn solid_bounds(draw: fn(TracingPen)) -> Bounds {
  bounds_of(marks_of(draw).filter(mark => not mark.is_light and not is_shadow(mark.color)))
}

fn is_shadow(color: Color) -> Bool { color.rgb == night.rgb and color.opacity < 0.5 }

pub shared port Paper = Sheet { add, count, move_from, light_from, tear_off }

pub data Sheet { marks: List<Mark> = [] }

fn Sheet.add(edit self, points: [Point], radius: F64, color: Color) {
  @marks.push(Mark { points, radius, color })
}

fn Sheet.count(self) -> Int { @marks.size }
fn Sheet.tear_off(edit self) -> List<Mark> { replace(edit @marks, []) }

fn Sheet.move_from(edit self, first: Int, origin: Point, turn: F64, scale: F64) {
  twist = point(turn.cos(), turn.sin())
  for edit mark in @marks[first..] {
    mark.radius *= scale
    for edit corner in mark.points { corner = origin + corner.rotate(twist).scale(scale) }
  }
}

fn Sheet.light_from(edit self, first: Int) {
  for edit mark in @marks[first..] { mark.is_light = true }
}

pub data TracingPen {}

pub TracingPen is Pen {
  fn transformed(self, x: F64, y: F64, turn: F64, scale: F64, draw: fn()) {
    first = Paper.count()
    draw()
    Paper.move_from(first, point(x, y), turn, scale)
  }

  fn shining(self, draw: fn()) {
    first = Paper.count()
    draw()
    Paper.light_from(first)
  }

  fn upright(self, draw: fn()) { draw() }
  fn faintly(self, _opacity: F64, draw: fn()) { draw() }
  fn inside(self, _outline: Str, draw: fn()) { draw() }
  fn fill(self, outline: Str, color: Color) { @stroke(outline, color, 0.0) }

  fn stroke(self, outline: Str, color: Color, thickness: F64) {
    Paper.add(points_around(outline), thickness / 2.0, color)
  }

  fn rounded_box(self, x: F64, y: F64, width: F64, height: F64, color: Color, _corner: F64) {
    (right, bottom) = (x + width, y + height)
    Paper.add([point(x, y), point(right, y), point(right, bottom), point(x, bottom)], 0.0, color)
  }

  fn disc(self, x: F64, y: F64, radius: F64, color: Color) {
    Paper.add([point(x, y)], radius, color)
  }

  fn ring(self, x: F64, y: F64, radius: F64, color: Color, thickness: F64) {
    @disc(x, y, radius + thickness / 2.0, color)
  }

  fn line(self, x: F64, y: F64, to_x: F64, to_y: F64, color: Color, thickness: F64) {
    Paper.add([point(x, y), point(to_x, to_y)], thickness / 2.0, color)
  }

  fn hatch(self, lines: [(F64, F64, F64)], color: Color, thickness: F64) {
    for (x, y, length) in lines { @box(x, y, length, thickness, color) }
  }

  fn glow(self, x: F64, y: F64, reach_x: F64, reach_y: F64, color: Color) {
    @box(x - reach_x, y - reach_y, 2.0 * reach_x, 2.0 * reach_y, color)
  }
}

fn point(x: F64, y: F64) -> Point { Vec2 { x, y } }

// Points that enclose an SVG path. A curve keeps within its control points.
fn points_around(outline: Str) -> List<Point> {
  var points = List<Point>()
  for (letter, numbers) in commands_of(outline) {
    last = points.last() else point(0.0, 0.0)
    origin = if letter is 'a'..='z' { last } else { point(0.0, 0.0) }
    match (letter, numbers) {
      ('M' | 'm' | 'L' | 'l' | 'Q' | 'q' | 'C' | 'Z' | 'z', _) => for pair in numbers.chunks(2) {
        points.push(origin + point(pair[0], pair[1]))
      }
      ('H' | 'h', [x]) => points.push(point(origin.x + x, last.y))
      ('V' | 'v', [y]) => points.push(point(last.x, origin.y + y))
      ('t', [x, y]) => points.extend([last + last - points[points.size - 2], origin + point(x, y)])
      ('A', [width, height, _, is_large, _, x, y]) if width == height and is_large == 0.0 => {
        end = point(x, y)
        bulge = (end - last).perpendicular().scale(0.5)
        points.extend([last + bulge, last - bulge, end + bulge, end - bulge, end])
      }
      else => panic("the tracing pen doesn't know this command")
    }
  }

  points
}

fn commands_of(outline: Str) -> List<(u8, List<F64>)> {
  var commands = List<(u8, List<F64>)>(), start = 0
  for end in 1..=outline.size {
    if end < outline.size and outline[end] < 'A' { continue }
    words = outline.bytes[start + 1..end].replace("-", " -")
    numbers = words.words().list().map(word => word.to_float() else panic("it isn't a number"))
    commands.push((outline[start], numbers))
    start = end
  }

  commands
}

test "a stroke is measured where it lands, with its thickness" with Paper = Sheet {} {
  marks = marks_of(pen => {
    pen.at(100.0, 50.0, () => pen.stroke("M1-2h3q1 1-9 4", Color(0), 1.0), scale: 2.0)
  })

  expect bounds_of(marks) == Bounds { left: 89.0, right: 111.0, top: 45.0, bottom: 55.0 }
}
