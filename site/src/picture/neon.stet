// The neon signs, and their reflections in the wet road.
import ../rules/music { Sign }
import ../rules/units { Dash }
import ./colors { Color, neon_of }
import ./frame { Frame }
import ./layout { dash_x, road_top, road_width, scatter, shopfronts }
import ./pen { Pen }
import ./weather { puddles }

// How the tubes are bent, within 20 units of the sign's middle.
pub table tubes_of(sign: Sign) -> Str {
  :noodles  => "M-17 1H17Q16 12 7 15V18H-7V15Q-16 12-17 1M-9-4q-4-3 0-6t0-7M-1-4q-4-3 0-6t0-7M6-4L16-17M9-3L19-12"
  :fish     => "M-19 0Q-6-19 10-2L18-9V9L10 2Q-6 19-19 0M-6-6Q-2 0-6 6M-11-1h0.1"
  :lantern  => "M-6-13C-19-9-19 8-6 12H6C19 8 19-9 6-13ZM-3-13Q-9 0-3 12M3-13Q9 0 3 12M0-13v-5M0 12v7"
  :cocktail => "M-15-11H15L0 5ZM0 5V17M-8 17H8M1-5L9-18"
  :umbrella => "M-18 1C-16-19 16-19 18 1q-6-5-12 0q-6-5-12 0q-6-5-12 0M0-1V14q-4 7-8 0M0-14v-4"
  :cat      => "M-14-1V-16L-5-9H5L14-16V-1C19 20-19 20-14-1M-6-1v2M6-1v2M-5 6q2.5 4 5 0q2.5 4 5 0M-20 5h6M14 5h6"
  :heart    => "M0 16C-31-4-11-25 0-7C11-25 31-4 0 16"
  :moon     => "M-1-17A17 17 0 1 0 16 6A14 14 0 0 1-1-17M11-14v10M6-9h10"
}

// How brightly the sign over a dash is lit, from 0 to 1.
fn lighting(frame: Frame, dash: Dash) -> F64 {
  frame.flashes.filter(flash => flash.strike.dash == dash).map(flash => flash.brightness()).max()
    else 0.0
}

pub fn draw_signs(pen: any Pen, frame: Frame) {
  pen.shining(() => {
    for dash, sign in frame.road.street.signs {
      draw_sign(pen, sign, dash_x(dash), lighting(frame, dash))
    }

    pen.inside(puddles, () => {
      for dash, sign in frame.road.street.signs {
        draw_ripples(
          pen,
          dash,
          neon_of(sign).faded(0.1 + 0.6 * lighting(frame, dash)),
          frame.seconds,
        )
      }
    })
  })
}

// A higher note hangs higher, so that the row of signs reads as the tune.
fn draw_sign(pen: any Pen, sign: Sign, x: F64, lit: F64) {
  (y, color) = (72.0 - 6.5 * F64(Int(sign)), neon_of(sign))
  pen.glow(x, y, 40.0 + 34.0 * lit, 44.0 + 34.0 * lit, color.faded(0.16 + 0.62 * lit))
  pen.at(
    x,
    y,
    () => pen.upright(() => pen.neon(tubes_of(sign), color, 0.25 + 0.75 * lit)),
    scale: 1.0 + 0.16 * lit,
  )
  pen.box(x - 27.0, shopfronts - 3.0, 54.0, 3.0, color.faded(0.4 + 0.6 * lit))
  pen.glow(
    x,
    road_top + 70.0,
    26.0 + 12.0 * lit,
    220.0 + 210.0 * lit,
    color.faded(0.13 + 0.37 * lit),
  )
}

// A puddle breaks a reflection into wavering bands.
fn draw_ripples(pen: any Pen, dash: Dash, color: Color, seconds: F64) {
  band_count = 56
  var bands = List<(F64, F64, F64)>()
  for band in 0..band_count {
    sway = 5.0 * (2.4 * seconds + 1.3 * F64(band) + F64(dash)).sin()
    length = 8.0 + 26.0 * scatter(band, dash)
    y = road_top + road_width * F64(band) / F64(band_count)
    bands.push((dash_x(dash) + sway - length / 2.0, y, length))
  }

  pen.hatch(bands, color, 2.0)
}
