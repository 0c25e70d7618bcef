// The rain, and the puddles that it leaves.
import math { tau }
import ./colors { rain }
import ./layout { height, left, road_top, road_width, scatter, width }
import ./pen { Pen }

// One outline for all of them.
pub const puddles = [
  puddle(1, 70.0, 236.0, 125.0),
  puddle(2, 420.0, 200.0, 90.0),
  puddle(3, 770.0, 262.0, 150.0),
  puddle(4, 340.0, 365.0, 165.0),
  puddle(5, -60.0, 470.0, 110.0),
  puddle(6, 190.0, 520.0, 105.0),
  puddle(7, 600.0, 490.0, 160.0),
  puddle(8, 900.0, 420.0, 85.0),
].join(" ")

// A smooth blob, which curves through the midpoints of a lumpy polygon.
fn puddle(seed: Int, x: F64, y: F64, radius: F64) -> Text {
  corner_count = 11
  corners = List.filled_by(corner_count + 2, i => {
    angle = tau * F64(i) / F64(corner_count)
    reach = radius * (0.6 + 0.6 * scatter(seed, i % corner_count))
    (x + reach * angle.cos(), y + 0.33 * reach * angle.sin())
  })

  var outline = ""
  for i in 0..=corner_count {
    (corner, next) = (corners[i], corners[i + 1])
    midpoint = "{((corner.0 + next.0) / 2.0).round()} {((corner.1 + next.1) / 2.0).round()}"
    outline += if i == 0 {
      "M{midpoint}"
    } else {
      "Q{corner.0.round()} {corner.1.round()} {midpoint}"
    }
  }

  outline
}

const drop_count = 110

// Each drop falls as a streak, spreads as a ripple, and then starts again somewhere else.
pub fn draw_rain(pen: any Pen, seconds: F64) {
  for drop in 0..drop_count {
    age = seconds * 1.2 + scatter(drop, 0)
    round = age.to_int_clamped()
    x = left + width * scatter(drop, 2 * round + 1)
    y = height * scatter(drop, 2 * round + 2)
    life = age.floor_mod(1.0) * 3.0
    if life < 1.0 {
      lift = (1.0 - life) * 90.0
      pen.line(
        x + 0.3 * lift,
        y - lift,
        x + 0.3 * lift + 6.0,
        y - lift - 20.0,
        rain.faded(0.4 * life),
        1.0,
      )
    } else if road_top < y < road_top + road_width {
      spread = (life - 1.0) / 2.0
      pen.ring(x, y, 1.0 + 10.0 * spread, rain.faded(0.26 * (1.0 - spread)), 1.0)
    }
  }
}
