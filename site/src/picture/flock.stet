// The crows, drawn partway between the poses that the rules give them.
import math { pi }
import ../rules/crows { above_traffic, at_walnut, pose }
import ../rules/units { Dash, LaneNumber, dash_count, lane_count }
import ./colors { Color, night, white }
import ./frame { Frame }
import ./layout { blend, dash_x, road_bottom, road_top, scatter, track_y }
import ./pen { Pen }
import ./walnuts { draw_walnut }

const feathers = Color(0x07060f)
const sheen = Color(0x9d9bf0)

data Stance { x: F64, y: F64, heading: F64 }

data Crow {
  stance: Stance,
  // These three run from 0 to 1.
  height: F64,
  opacity: F64,
  nod: F64,
  is_flying: Bool,
  has_walnut: Bool,
}

// A crow looks larger as it rises toward the eye.
fn size_at(height: F64) -> F64 { 1.0 + 0.5 * height }

// Each crow waits on the nearer curb, facing the road, beside the others from its dash. As it rises
// it backs away and takes the middle place, so that its beak and wings stay out of the traffic.
fn on_curb(lane: LaneNumber, dash: Dash, height: F64) -> Stance {
  lanes_per_curb = lane_count / 2
  rank = lane % lanes_per_curb
  x = dash_x(dash) + 16.0 * blend(F64(rank), 1.0, height)
  setback = (25.0 + 5.0 * F64(rank % 2)) * size_at(height)
  if lane < lanes_per_curb {
    Stance { x, y: road_top - setback, heading: 0.5 * pi }
  } else {
    Stance { x, y: road_bottom + setback, heading: 1.5 * pi }
  }
}

fn beside_walnut(lane: LaneNumber, dash: Dash) -> Stance {
  Stance { x: dash_x(dash) + 21.0, y: track_y(lane) - 21.0, heading: 0.75 * pi }
}

fn crow_of(frame: Frame, lane: LaneNumber, dash: Dash) -> Crow? {
  (spot, phase) = (frame.road.spots[lane][dash], frame.road.phase)
  if not spot.has_crow() { return none }
  from = pose(spot.last_errand, dash, phase)
  to = pose(spot.errand, dash, frame.road.next_phase())
  out = blend(F64(from.out), F64(to.out), frame.progress) / F64(at_walnut)
  height = blend(F64(from.height), F64(to.height), frame.progress) / F64(above_traffic)
  (curb, walnut) = (on_curb(lane, dash, height), beside_walnut(lane, dash))
  fidget = 0.13 * (1.7 * frame.seconds + 9.0 * scatter(lane, dash)).sin()
  Crow {
    stance: Stance {
      x: blend(curb.x, walnut.x, out),
      y: blend(curb.y, walnut.y, out),
      heading: blend(curb.heading, walnut.heading, out * out) + fidget,
    },
    height,
    opacity: min(blend(F64(spot.last_errand), F64(spot.errand), frame.progress), 1.0),
    nod: if out == 0.0 { dancing(frame) } else { pecking(frame, lane, dash) },
    is_flying: height > 0.0 or from.out != to.out,
    // Any lower, a walnut in its beak would stick out over the curb.
    has_walnut: height == 1.0
      and spot.walnut == :absent
      and frame.road.street.has_walnut(lane, dash),
  }
}

fn dancing(frame: Frame) -> F64 { 0.6 * (1.0 - frame.beats.floor_mod(1.0)).powi(2) }

fn pecking(frame: Frame, lane: LaneNumber, dash: Dash) -> F64 {
  flash = frame.flashes.last_where(it => it.strike.lane == lane and it.strike.dash == dash)
    else return 0.0
  (1.0 - flash.age).powi(5)
}

pub fn draw_flock(pen: any Pen, frame: Frame) {
  var flock = List<Crow>()
  for lane in 0..lane_count {
    for dash in 0..dash_count {
      if crow_of(frame, lane, dash) is some(crow) { flock.push(crow) }
    }
  }

  for crow in flock.sorted_by(it => it.height) {
    Stance { x, y, heading } = crow.stance
    wingbeat = (34.0 * frame.seconds + x).sin()
    pen.faintly(crow.opacity, () => {
      pen.disc(x + 2.0 + 10.0 * crow.height, y + 3.0 + 22.0 * crow.height, 10.0, night.faded(0.3))
      pen.at(x, y, () => draw_crow(pen, crow, wingbeat), turn: heading, scale: size_at(crow.height))
    })
  }
}

// Its beak points along x.
fn draw_crow(pen: any Pen, crow: Crow, wingbeat: F64) {
  if crow.is_flying {
    span = 20.0 + 5.0 * wingbeat
    for tip in [span, -span] {
      draw_feathers(
        pen,
        "M6 0Q12 {0.6 * tip} 1 {tip}L0 {0.8 * tip}L-4 {0.92 * tip}L-4 {0.68 * tip}L-8 {0.74 * tip}L-8 0Z",
      )
    }
  }

  draw_feathers(pen, "M9 0C8-9-4-8-11-3L-21-5Q-23 0-21 5L-11 3C-4 8 8 9 9 0Z")
  pen.stroke("M3-4Q-4-3-13 1M3 4Q-4 3-13-1", sheen.faded(0.45), 1.0)
  pen.at(8.0 + 6.0 * crow.nod, 0.0, () => {
    if crow.has_walnut {
      pen.at(15.0, 0.0, () => draw_walnut(pen, :whole), scale: 0.8)
    }

    pen.fill("M3-2.6L13 0L3 2.6Z", Color(0xb4b2d0))
    draw_feathers(pen, "M-5 0A5 5 0 0 1 5 0A5 5 0 0 1-5 0")
    pen.stroke("M1.5-2.8h0.1M1.5 2.8h0.1", white, 1.8)
  })
}

fn draw_feathers(pen: any Pen, outline: Str) {
  pen.stroke(outline, sheen.faded(0.8), 2.0)
  pen.fill(outline, feathers)
}
