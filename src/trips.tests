fn leg(from: Int, to: Int, loads: Int, delivers: Int) -> Leg {
  Leg { from: Fraction(from), to: Fraction(to), loads, delivers: Fraction(delivers) }
}

fn outline(trip: Trip) -> Text {
  way = if trip.comes_back { "shuttle" } else { "go" }
  "{trip.times}x take {trip.takes}, {way} to {trip.to}, leave {trip.leaves}"
}

test "full loads go first, and the last trip keeps what the next leg needs" {
  trips = schedule([leg(0, 5, 4, 365), leg(5, 25, 3, 260)], Fraction(120))
  expect trips.map(outline) == [
    "1x take 120, shuttle to 5, leave 110",
    "2x take 120, shuttle to 5, leave 110",
    "1x take 40, go to 5, leave 0",
    "1x take 85, shuttle to 25, leave 80",
    "1x take 120, shuttle to 25, leave 80",
    "1x take 120, go to 25, leave 100",
  ]
}

test "a leg that's driven homeward" {
  expect schedule([leg(30, 10, 1, 0)], Fraction(120)).map(outline)
    == ["1x take 20, go to 10, leave 0"]
}
