// Routes and streets as lines of text, for saving and for links.
import ./music { Scale, Sign }
import ./route { Leg, LegNumber, Letter, Route, most_streets }
import ./street { GreenTime, Lane, Street, Swing }
import ./units { Tempo, dash_count, lane_count }
import ./vehicles { Vehicle }

// The legs, and then their streets from A to F, as in "A0B0A1~120.midnight.…~120.festival.…". The
// legs come first, so that a line that's cut short can't pass for a shorter route. A route of just
// its first leg is written as that street alone, as it was before there were routes. That's why
// every street's code begins with the route's tempo.
pub fn encode_route(route: Route) -> Text {
  streets =
    route.streets.filter_map(street => street.map(it => encode_street(it, route.tempo))).join("~")
  if route.legs == [Leg { letter: :a }] { return streets }
  legs = route.legs.map(leg => "{leg.letter.label}{leg.number.hex(1)}").join("")
  "{legs}~{streets}"
}

pub fn decode_route(code: Str) -> Route? {
  claim never panics

  (row, some(rest)) = code.cut('~') else {
    (street, tempo) = try decode_street(code)
    return Route(street, tempo)
  }

  var legs = List<Leg>()
  for pair in row.bytes.chunks(2) {
    [initial, digit] = pair else return none
    letter = try Letter.all.first_where(it => it.label.bytes == [initial])
    legs.push(Leg { letter, number: try LegNumber.of(try digit.to_digit(16)) })
  }

  letters = Letter.all.filter(letter => legs.any(leg => leg.letter == letter))
  codes = rest.split('~').list()
  if codes.size != letters.size { return none }
  var streets: [Street?; most_streets] = [none; most_streets], tempos = List<Tempo>()
  for i, letter in letters {
    (street, tempo) = try decode_street(codes[i])
    streets[Int(letter)] = street
    tempos.push(tempo)
  }

  if tempos.min() != tempos.max() { return none }
  Route.of(legs, try tempos.first(), streets)
}

// The tempo, the scale, the length of green, a digit for each sign, and then the lanes, as in
// "120.midnight.short.2535453225657643.scooter-aaaa.…". A lane's number has a bit for each dash.
// Any swing follows the tempo, as in "120-66.midnight.…". At the end of the line it could be cut
// off, and leave a street that passed for straight.
fn encode_street(street: Street, tempo: Tempo) -> Text {
  signs = street.signs.map(sign => "{Int(sign)}").join("")
  lanes = street.lanes.map(encode_lane).join(".")
  swing = if street.swing == :straight { "" } else { "-{street.swing.percent}" }
  "{tempo}{swing}.{street.scale.name}.{street.green_time.name}.{signs}.{lanes}"
}

fn encode_lane(lane: Lane) -> Text {
  var bits = 0
  for dash, has_walnut in lane.walnuts {
    if has_walnut { bits |= 1 << dash }
  }

  "{lane.vehicle.name}-{bits.hex(4)}"
}

fn decode_street(code: Str) -> (Street, Tempo)? {
  claim never panics

  parts = code.split('.').list()
  [beat, scale, green_time, signs, ..] = parts else return none
  (digits, swing) = beat.cut('-')
  lanes = parts[4..]
  if signs.size != dash_count or lanes.size != lane_count { return none }
  tempo = try Tempo.of(try digits.to_int())
  var street = Street {
    scale: try Scale.from_name(scale),
    green_time: try GreenTime.from_name(green_time),
  }

  if swing is some(percent) {
    street.swing = try Swing.all.first_where(it => it.percent == percent.to_int())
  }

  for dash, digit in signs.bytes {
    street.signs[dash] = try Sign.all.get(try digit.to_digit(10))
  }

  for number, lane in lanes { street.lanes[number] = try decode_lane(lane) }
  (street, tempo)
}

fn decode_lane(code: Str) -> Lane? {
  (vehicle, some(digits)) = code.cut('-') else return none

  // A link that has lost its last few characters would otherwise be read as a different street.
  if digits.size != 4 { return none }
  bits = try digits.parse_digits(16)
  var lane = Lane { vehicle: try Vehicle.from_name(vehicle) }
  for dash in 0..dash_count { lane.walnuts[dash] = ((bits >> dash) & 1) == 1 }
  lane
}
