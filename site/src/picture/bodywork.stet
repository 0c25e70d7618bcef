// What each vehicle looks like from above. The origin is where its first axle crosses the dashes.
import math { pi }
import ../rules/units { stride }
import ../rules/vehicles { Vehicle, overhang }
import ./colors {
  Color, blue, cyan, green, lamplight, night, orange, pink, rain, red, violet, white, yellow,
}
import ./pen { Pen }

// The wheels on one side run along the dashes, so the middle of the body is this far across.
const middle = -18.0
const half_width = 20.0
const nose = F64(overhang) - 2.0
const glass = Color(0x101a3c)

pub table paint_of(vehicle: Vehicle) -> Color {
  :cart       => red
  :scooter    => cyan
  :bubble_car => pink
  :taxi       => yellow
  :van        => blue
  :bus        => green
  :truck      => orange
  :closed     => violet
}

pub fn draw_vehicle(pen: any Pen, vehicle: Vehicle, beats: F64) {
  paint = paint_of(vehicle)
  tail = -F64(vehicle.wheelbase() * stride) - nose
  match vehicle {
    :closed => return
    :scooter => draw_scooter(pen, paint)
    :cart => pen.at(0.0, middle, () => draw_cart(pen, paint))
    :bubble_car | :taxi | :van | :bus | :truck => pen.at(0.0, middle, () => {
      draw_lamps(pen, tail)
      draw_body(pen, vehicle, tail, paint)
      draw_windshield(pen, if vehicle is :bubble_car | :taxi { -8.0 } else { 9.0 }, beats)
    })
  }

  for lag in vehicle.axles() {
    draw_axle(pen, -F64(lag * stride), paint, vehicle != :scooter)
  }
}

// The axles are drawn over the body, since they're what there is to read.
fn draw_axle(pen: any Pen, x: F64, paint: Color, has_two_wheels: Bool) {
  if has_two_wheels {
    pen.line(x, 0.0, x, 2.0 * middle, white.faded(0.22), 1.5)
    pen.box(x - 6.5, 2.0 * middle - 5.0, 13.0, 6.0, paint, corner: 2.5)
  }

  pen.shining(() => pen.glow(x, 0.0, 20.0, 16.0, paint.faded(0.7)))
  pen.box(x - 7.5, -5.0, 15.0, 10.0, night, corner: 4.0)
  pen.box(x - 6.0, -3.5, 12.0, 7.0, white, corner: 3.0)
}

fn draw_lamps(pen: any Pen, tail: F64) {
  pen.shining(() => {
    for side in [-12.0, 12.0] {
      pen.glow(nose + 34.0, side, 84.0, 19.0, lamplight.faded(0.26))
      pen.glow(nose, side, 11.0, 8.0, lamplight)
      pen.glow(tail - 8.0, side, 40.0, 9.0, red.faded(0.65))
    }
  })
}

// A panel of dark metal, with its edge lit by the neon.
fn draw_panel(pen: any Pen, back: F64, front: F64, reach: F64, paint: Color, corner: F64) {
  (length, edge) = (front - back, 1.5)
  pen.box(back, -reach, length, 2.0 * reach, paint, corner: corner)
  pen.box(
    back + edge,
    edge - reach,
    length - 2.0 * edge,
    2.0 * (reach - edge),
    night.faded(0.62),
    corner: corner - 1.0,
  )
}

fn draw_body(pen: any Pen, vehicle: Vehicle, tail: F64, paint: Color) {
  if vehicle == :truck {
    draw_panel(pen, -22.0, nose, half_width - 1.0, paint, 7.0)
    draw_panel(pen, tail, -27.0, half_width, paint, 2.0)
    pen.stroke("M-42-13" + "v26m-11-26".repeat(31), paint.faded(0.3), 2.0)
    return
  }

  corner = if vehicle == :bubble_car { half_width } else if vehicle == :taxi { 13.0 } else { 8.0 }
  draw_panel(pen, tail, nose, half_width, paint, corner)
  if vehicle is :bubble_car | :taxi {
    pen.box(tail + 18.0, -16.0, -tail - 20.0, 32.0, glass, corner: 11.0)
    draw_panel(pen, tail + 30.0, -9.0, 13.0, paint, corner - 7.0)
  }

  match vehicle {
    :taxi => pen.neon("M-48-7h7v14h-7z", lamplight, 0.9)
    :van =>
      pen.stroke("M-134-9H-14M-134 7H-14M-30-9" + "v16m-20-16".repeat(5), paint.faded(0.8), 2.0)
    :bus => {
      pen.stroke(
        "M-12-15" + "h-18m-7 0".repeat(10) + "M-12 15" + "h-18m-7 0".repeat(10),
        lamplight.faded(0.8),
        3.0,
      )
      for back in [-100.0, -200.0] { draw_panel(pen, back, back + 56.0, 8.0, paint, 4.0) }
    }
    else => {}
  }
}

// The wipers cross the glass once in each beat.
fn draw_windshield(pen: any Pen, x: F64, beats: F64) {
  pen.at(x, 0.0, () => {
    pen.fill("M0-14L11-17Q17 0 11 17L0 14Z", glass)
    pen.fill("M0-14L11-17Q17 0 11 17L0 14Z", rain.faded(0.3))
    for pivot in [-6.0, 6.0] {
      pen.at(
        13.0,
        pivot,
        () => pen.line(0.0, 0.0, -12.5, 0.0, white, 1.5),
        turn: (pi * beats).cos(),
      )
    }
  })
}

fn draw_scooter(pen: any Pen, paint: Color) {
  pen.shining(() => {
    pen.glow(48.0, 0.0, 70.0, 18.0, lamplight.faded(0.3))
    pen.glow(-48.0, 0.0, 30.0, 8.0, red.faded(0.65))
  })

  draw_panel(pen, -43.0, 12.0, 8.5, paint, 8.0)
  pen.stroke("M-7-13Q-3 0-7 13", white, 2.0)
  pen.stroke("M-8-11Q-22-13-21 0Q-22 13-8 11", paint, 4.5)
  pen.disc(-15.0, 0.0, 7.0, pink)
}

fn draw_cart(pen: any Pen, paint: Color) {
  pen.shining(() => pen.glow(8.0, 0.0, 60.0, 44.0, orange.faded(0.4)))
  draw_panel(pen, -14.0, nose, half_width - 2.0, paint, 3.0)
  pen.stroke("M-10-10h34M-10 0h34M-10 10h34", lamplight.faded(0.75), 4.5)
  pen.stroke("M-14-10Q-27-11-26 0Q-27 11-14 10", blue, 4.0)
  pen.disc(-22.0, 0.0, 7.5, Color(0xe6c47c))
}
