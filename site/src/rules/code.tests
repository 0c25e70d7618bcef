import ./sample_routes { Change, opening_street, route_after, seeded_route, spelling }
import ./seeds { opening_route }

// People keep links, so this has to go on being read as it is.
const opening = "120.midnight.short.2535453225657643.scooter-aaaa.bus-0404.truck-0400"
  + ".taxi-0909.bubble_car-4929.van-1111"

expect decode_street(opening) == (opening_street(), 120)

test "any street is read back as it was" (street: Street, tempo: Tempo) {
  expect decode_street(encode_street(street, tempo)) == (street, tempo)
}

test "a swing follows the tempo, and a street without one is straight" {
  expect decode_route(opening)?.street(:a)?.swing == Swing.straight
  codes = Swing.all.map(swing => encode_street(Street { ..opening_street(), swing }, 120))
  expect codes == ["120", "120-55", "120-60", "120-66", "120-75"].map(beat => beat + opening[3..])
}

test "a code that's cut short is refused" {
  code =
    encode_street(Street { ..opening_street(), swing: each(Swing.straight, Swing.shuffle) }, 120)
  expect decode_street(code.first_bytes(each(0..code.size))) is none
}

test "a code with a part that's out of range is refused" {
  (good, bad) = each(
    ("120", "0"),
    ("120", "161"),
    ("120", "120-"),
    ("120", "120-67"),
    ("120", "120-66-66"),
    ("120", "-66"),
    ("2535", "2538"),
    ("bus", "ufo"),
    ("aaaa", "-aaa"),
    ("van-1111", "van-1111.van-1111"),
  )
  expect decode_street(opening.replace(good, bad)) is none
}

const song = "B0A1Bf~{opening}~{opening.replace("midnight", "kumoi")}"

test "a street's code is a route of A alone, and a route's has its legs and then its streets" {
  expect decode_route(opening) == opening_route()
  expect encode_route(opening_route()) == opening
  route = decode_route(song) else panic("it wasn't read")
  expect spelling(route) == "BAB" and encode_route(route) == song
  expect route.street(:a) == opening_street() and route.street(:b)?.scale == :kumoi
}

test "any route is read back as it was" (changes: List<Change>) {
  route = route_after(changes)
  expect decode_route(encode_route(route)) == route
}

test "a route's code that's cut short anywhere is refused" {
  code = encode_route(seeded_route(each("AA", "AB", "ABCDEFABCDEFABCD")))
  for size in 0..code.size { expect decode_route(code.first_bytes(size)) is none }
}

test "a code whose parts don't make a route is refused" {
  (good, bad) = each(
    ("B0A1Bf", ""),
    ("B0A1Bf", "B0A1B"),
    ("B0A1Bf", "B0A1B0"),
    ("B0A1Bf", "B0A1C0"),
    ("B0A1Bf", "B0G0"),
    ("B0A1Bf", "B0B1"),
    ("B0A1Bf", "B0A0A1A2A3A4A5A6A7A8A9AaAbAcAdAeAf"),
    ("120.kumoi", "121.kumoi"),
  )
  expect decode_route(song.replace(good, bad)) is none
}
