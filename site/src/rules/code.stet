// A street as a line of text, for saving and for links. Its parts are the tempo, the scale, the
// length of green, a digit for each sign, and then the lanes, as in
// "120.midnight.short.2535453225657643.scooter-aaaa.…". A lane's number has a bit for each dash.
import ./music { Scale, Sign }
import ./street { GreenTime, Lane, Street, Tempo }
import ./units { dash_count, lane_count }
import ./vehicles { Vehicle }

pub fn encode(street: Street) -> Text {
  signs = street.signs.map(sign => "{Int(sign)}").join("")
  lanes = street.lanes.map(encode_lane).join(".")
  "{street.tempo}.{street.scale.name}.{street.green_time.name}.{signs}.{lanes}"
}

fn encode_lane(lane: Lane) -> Text {
  var bits = 0
  for dash, has_walnut in lane.walnuts {
    if has_walnut { bits |= 1 << dash }
  }

  "{lane.vehicle.name}-{bits.hex(4)}"
}

pub fn decode(code: Str) -> Street? {
  claim never panics

  parts = code.split('.').list()
  [tempo, scale, green_time, signs, ..] = parts else return none
  lanes = parts[4..]
  if signs.size != dash_count or lanes.size != lane_count { return none }
  var street = Street {
    tempo: try Tempo.of(try tempo.to_int()),
    scale: try Scale.from_name(scale),
    green_time: try GreenTime.from_name(green_time),
  }

  for dash, digit in signs.bytes {
    street.signs[dash] = try Sign.all.get(try digit.to_digit(10))
  }

  for number, lane in lanes { street.lanes[number] = try decode_lane(lane) }
  street
}

fn decode_lane(code: Str) -> Lane? {
  (vehicle, some(digits)) = code.cut('-') else return none

  // A link that has lost its last few characters would otherwise be read as a different street.
  if digits.size != 4 { return none }
  bits = try digits.parse_digits(16)
  var lane = Lane { vehicle: try Vehicle.from_name(vehicle) }
  for dash in 0..dash_count { lane.walnuts[dash] = ((bits >> dash) & 1) == 1 }
  lane
}
