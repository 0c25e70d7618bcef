// Paper lanterns along the stalls, and people who dance under their umbrellas by the light.
import math { pi }
import ./colors { Color, blue, cyan, lamplight, night, orange, pink, red, violet, white, yellow }
import ./frame { Frame }
import ./layout { left, right, road_bottom, scatter, shopfronts, sidewalk_width, stall_fronts }
import ./pen { Pen }

pub fn draw_festival(pen: any Pen, frame: Frame) {
  for person in 0..12 { draw_umbrella(pen, person, frame.beats) }
  pen.line(left, stall_fronts + 16.0, right, stall_fronts + 16.0, night, 1.5)
  for lantern in 0..33 { draw_lantern(pen, lantern, frame.seconds) }
}

fn draw_lantern(pen: any Pen, lantern: Size, seconds: F64) {
  x = left + 20.0 + 40.0 * F64(lantern)
  y = stall_fronts + 16.0 + 2.0 * (1.5 * seconds + 0.7 * F64(lantern)).sin()
  paper = if lantern % 3 == 1 { yellow } else { red }
  pen.disc(x, y, 8.5, paper)
  pen.shining(() => pen.glow(x, y, 30.0, 30.0, orange.faded(0.6)))
  pen.disc(x, y, 3.5, lamplight)
}

const umbrella_colors = [pink, cyan, yellow, violet, red, blue, orange]

fn draw_umbrella(pen: any Pen, person: Size, beats: F64) {
  sidewalk = if person % 2 == 0 { shopfronts } else { road_bottom + 6.0 }
  x = left + 22.0 + 47.0 * F64(person / 2) + 16.0 * scatter(person, 1)
  y = sidewalk + sidewalk_width * (0.3 + 0.2 * scatter(person, 2))
  sway = (pi * beats + F64(person)).sin()
  pen.at(
    x + 2.0 * sway,
    y,
    () => draw_canopy(pen, umbrella_colors[person % umbrella_colors.size]),
    turn: F64(person) + 0.25 * sway,
  )
}

fn draw_canopy(pen: any Pen, color: Color) {
  outline = "M18 0L13 13L0 18L-13 13L-18 0L-13-13L0-18L13-13Z"
  pen.fill(outline, night)
  pen.fill(outline, color.faded(0.7))
  pen.fill("M18 0L13 13L-13-13L-18 0ZM0 18L-13 13L13-13L0-18Z", night.faded(0.3))
  pen.disc(0.0, 0.0, 1.8, white)
}
