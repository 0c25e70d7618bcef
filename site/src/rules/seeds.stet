// Streets that are ready to dance to. Each lane has a few riffs that suit any of the others, and
// the signs play a call and an answer.
import random
import ./music { Scale, Sign, Voice }
import ./route { Route }
import ./street { Lane, Street, voice_of }
import ./units { Tempo, lane_count }

fn riffs(voice: Voice) -> List<Lane> {
  match voice {
    :hat => [
      Lane.of(:scooter, ".o.o.o.o.o.o.o.o"),
      Lane.of(:van, ".o...o...o...o.."),
      Lane.of(:taxi, ".o.o.o...o.o.o.."),
      Lane.of(:bubble_car, "o.o.o.o.o.o.o.o."),
      Lane.of(:truck, ".o.......o......"),
    ]
    :clap => [
      Lane.of(:bus, "..o.......o....."),
      Lane.of(:cart, "..o...o...o...oo"),
      Lane.of(:taxi, "..o...o...o...o."),
    ]
    :taiko => [
      Lane.of(:truck, "..........o....."),
      Lane.of(:scooter, ".......o.....o.o"),
      Lane.of(:taxi, "...o.......o..o."),
      Lane.of(:bus, "...o.....o.o...."),
    ]
    :chord => [
      Lane.of(:taxi, "o..o....o..o...."),
      Lane.of(:van, ".o...o...o...o.."),
      Lane.of(:scooter, "...o..o....o.o.."),
      Lane.of(:bus, "o..o.....o......"),
    ]
    :bass => [
      Lane.of(:bubble_car, "o..o.o..o..o..o."),
      Lane.of(:scooter, ".o.o.o.o.o.o.o.o"),
      Lane.of(:taxi, "o..o..o.o..o.o.."),
      Lane.of(:van, ".o...o...o...oo."),
    ]
    :kick => [
      Lane.of(:van, "o...o...o...o..."),
      Lane.of(:bus, "o.o.....o.oo...."),
      Lane.of(:taxi, "o...o...o...o..."),
      Lane.of(:cart, "o....o..o..o.o.."),
    ]
  }
}

const tempos: List<Tempo> = [120, 104, 112, 116, 128]

// Each digit is a sign, from 0 for the lowest.
const calls: List<Text> = ["25354532", "23565323", "75645342", "02320353", "55345623"]
const answers: List<Text> = ["25657643", "45676531", "23432101", "76535432", "25352121"]

// Makes a street and a tempo for it, given a way to pick one out of so many.
fn compose(pick: fn(Int) -> Int) -> (Street, Tempo) {
  var street = Street { scale: Scale.all[pick(Scale.all.size)] }
  tempo = tempos[pick(tempos.size)]
  for lane in 0..lane_count {
    choices = riffs(voice_of(lane))
    street.lanes[lane] = choices[pick(choices.size)]
  }

  tune = calls[pick(calls.size)] + answers[pick(answers.size)]
  for dash, digit in tune.bytes { street.signs[dash] = Sign.all[digit - '0'] }
  (street, tempo)
}

// The street that the page opens on has the first of everything.
pub fn opening_route() -> Route {
  (street, tempo) = compose(_ => 0)
  Route(street, tempo)
}

pub fn seeded_street(seed: Int) -> (Street, Tempo) {
  var dice = random.new(seed)
  compose(count => dice.below(count))
}
