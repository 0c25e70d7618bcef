import ./seeds { opening_street }

// People keep links, so this has to go on being read as it is.
const opening = "120.midnight.short.2535453225657643.scooter-aaaa.bus-0404.truck-0400"
  + ".taxi-0909.bubble_car-4929.van-1111"

expect decode(opening) == opening_street()

test "any street is read back as it was" (street: Street) {
  expect decode(encode(street)) == street
}

test "a code that's cut short is refused" {
  expect decode(opening.first_bytes(each(0..opening.size))) is none
}

test "a code with a part that's out of range is refused" {
  (good, bad) = each(
    ("120", "0"),
    ("120", "161"),
    ("2535", "2538"),
    ("bus", "ufo"),
    ("aaaa", "-aaa"),
    ("van-1111", "van-1111.van-1111"),
  )
  expect decode(opening.replace(good, bad)) is none
}
