// The walnuts on the road, and the sparks that fly off them.
import math { tau }
import ../rules/spots { Walnut }
import ../rules/units { dash_count, lane_count }
import ./colors { Color, lamplight, neon_of, night, white }
import ./frame { Frame }
import ./layout { blend, dash_x, scatter, track_y }
import ./pen { Pen }

const shell = Color(0xdca05a)
const grooves = Color(0x7a4620)
const kernel = Color(0xfff0c4)

pub fn draw_walnuts(pen: any Pen, frame: Frame) {
  for lane in 0..lane_count {
    for dash in 0..dash_count {
      walnut = frame.road.spots[lane][dash].walnut
      if walnut == :absent { continue }
      (x, y) = (dash_x(dash), track_y(lane))
      size = if walnut == :falling { blend(1.35, 1.0, frame.progress) } else { 1.0 }
      pen.disc(x + 1.0, y + 2.0, 13.0, night.faded(0.55))
      pen.at(x, y, () => draw_walnut(pen, walnut), turn: tau * scatter(lane, dash), scale: size)
    }
  }
}

// A cracked walnut gapes to show its kernel, and an eaten one is two empty cups.
pub fn draw_walnut(pen: any Pen, walnut: Walnut) {
  gape = if walnut is :cracked | :eaten { 1.8 } else { 0.0 }
  if walnut == :cracked { pen.disc(0.0, 0.0, 8.5, kernel) }
  pen.at(0.0, -gape, () => draw_half(pen, walnut))
  pen.at(0.0, gape, () => draw_half(pen, walnut), turn: tau / 2.0)
}

fn draw_half(pen: any Pen, walnut: Walnut) {
  outline = "M-12.5 0C-11-14 11-14 12.5 0Z"
  pen.fill(outline, shell)
  pen.stroke(outline, grooves, 1.1)
  if walnut == :eaten {
    pen.fill("M-9.5-1C-8-10.5 8-10.5 9.5-1Z", grooves)
  } else {
    pen.stroke("M-8-3q1-4 4-2t3-3M1-3q3 0 3-3M6-3l2-1", grooves, 1.0)
  }
}

pub fn draw_sparks(pen: any Pen, frame: Frame) {
  pen.shining(() => {
    for flash in frame.flashes {
      (lane, dash) = (flash.strike.lane, flash.strike.dash)
      (x, y, brightness) = (dash_x(dash), track_y(lane), flash.brightness())
      neon = neon_of(frame.road.street.signs[dash])
      spread = flash.age.sqrt()
      pen.glow(x, y, 44.0, 44.0, neon.faded(0.7 * brightness))
      pen.ring(x, y, 12.0 + 36.0 * spread, neon.faded(brightness), 2.0)
      pen.disc(x, y, 11.0, white.faded(brightness.powi(4)))
      for crumb in 0..5 {
        angle = tau * (F64(crumb) / 5.0 + scatter(dash + crumb, lane) / 6.0)
        reach = 10.0 + spread * (14.0 + 22.0 * scatter(crumb, dash))
        pen.disc(
          x + reach * angle.cos(),
          y + reach * angle.sin(),
          1.7,
          lamplight.faded(2.0 * brightness),
        )
      }
    }
  })
}
