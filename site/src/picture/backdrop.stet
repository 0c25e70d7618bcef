// All that never moves. It's painted once, and again only when its canvas is resized or wiped.
import ../rules/traffic { stop_line }
import ../rules/units { dash_count, lane_count, ticks_per_bar, ticks_per_beat, ticks_per_dash }
import ./colors { Color, cyan, lamplight, night, orange, pink, rain, white }
import ./layout {
  dash_x, height, lane_top, left, right, road_bottom, road_top, road_width, scatter, shopfronts,
  sidewalk_width, stall_fronts, track_y, width,
}
import ./pen { Pen }
import ./weather { puddles }

pub fn draw_backdrop(pen: any Pen) {
  pen.box(left, 0.0, width, height, night)
  draw_asphalt(pen)
  draw_markings(pen)
  draw_shops(pen)
  draw_sidewalk(pen, shopfronts, road_top)
  draw_sidewalk(pen, road_bottom, road_bottom)
  for stall in 0..11 { draw_stall(pen, stall) }
}

fn draw_asphalt(pen: any Pen) {
  pen.box(left, road_top, width, road_width, Color(0x17172e))
  pen.shining(() => {
    pen.glow(120.0, road_top, 520.0, 330.0, pink.faded(0.11))
    pen.glow(760.0, road_top, 520.0, 380.0, cyan.faded(0.11))
    pen.glow(400.0, road_bottom, 800.0, 190.0, orange.faded(0.1))
  })

  for grain in 0..5000 {
    (x, y) = (left + width * scatter(grain, 1), road_top + road_width * scatter(grain, 2))
    pen.box(x, y, 1.2, 1.2, rain.faded(0.13 * scatter(grain, 3)))
  }

  pen.stroke(puddles, night.faded(0.22), 9.0)
  pen.fill(puddles, Color(0x22346b).faded(0.42))
  pen.stroke(puddles, rain.faded(0.12), 1.0)
}

// A dash that's on a beat is brighter, and one that begins a bar is brightest.
fn draw_markings(pen: any Pen) {
  for lane in 0..lane_count {
    (edge, y) = (lane_top(lane), track_y(lane))
    if lane > 0 { pen.line(left, edge, right, edge, rain.faded(0.13), 1.5) }
    for dash in 0..dash_count {
      tick = dash * ticks_per_dash
      paint = if tick % ticks_per_bar == 0 {
        lamplight.faded(0.75)
      } else {
        white.faded(if tick % ticks_per_beat == 0 { 0.5 } else { 0.2 })
      }

      pen.box(dash_x(dash) - 17.0, y - 2.5, 34.0, 5.0, paint, corner: 1.0)
    }
  }

  pen.box(F64(stop_line), road_top + 5.0, 6.0, road_width - 10.0, white.faded(0.3))
}

fn draw_shops(pen: any Pen) {
  for shop in 0..23 {
    (x, roof) = (left - 28.0 + 60.0 * F64(shop), -8.0 + 14.0 * scatter(shop, 5))
    pen.box(x, roof, 56.0, shopfronts - roof, Color(0x1d1838).faded(0.5 + 0.5 * scatter(shop, 6)))
    pen.hatch(
      List.filled_by(11, course => (x, 8.0 + 10.0 * F64(course), 56.0)),
      night.faded(0.45),
      1.0,
    )
  }
}

fn draw_sidewalk(pen: any Pen, top: F64, curb: F64) {
  (slab_length, slab_width) = (30.0, sidewalk_width / 2.0)
  pen.box(left, top, width, sidewalk_width, Color(0x201b38))
  for slab in 0..(2.0 * width / slab_length).to_int_clamped() {
    (x, y) = (left + slab_length * F64(slab / 2), top + slab_width * F64(slab % 2))
    pen.box(
      x,
      y,
      slab_length - 1.0,
      slab_width - 1.0,
      Color(0x6a5c96).faded(0.18 + 0.14 * scatter(slab, 4)),
    )
  }

  pen.line(left, curb, right, curb, Color(0x7d74a8), 4.0)
}

const awning_colors = [Color(0xb52c48), Color(0x1f7f8c), Color(0xc4741f), Color(0x5b45b0)]

fn draw_stall(pen: any Pen, stall: Size) {
  (x, stripe_width) = (left + 120.0 * F64(stall) + 6.0, 12.0)
  pen.shining(() => pen.glow(x + 54.0, stall_fronts, 80.0, 70.0, orange.faded(0.2)))
  for stripe in 0..9 {
    cloth = if stripe % 2 == 0 {
      awning_colors[stall % awning_colors.size]
    } else {
      Color(0xb9a79f)
    }

    pen.box(
      x + stripe_width * F64(stripe),
      stall_fronts + 6.0,
      stripe_width,
      60.0,
      cloth.faded(0.42),
      corner: 6.0,
    )
  }
}
