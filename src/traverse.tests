import ./input

const with_camp = "capacity 100\ngoal 10\nstretch 0 50 1\nkeep goal 20\nkeep 15 30\nkeep 20 5\n"

// Moves the goal to each km in turn, and shows what's then to be kept at km 10, 15, 20 and 25.
fn kept_after(moves: [Int]) -> Text {
  var traverse = input.parse(with_camp)
  for km in moves { traverse = traverse.with_goal_at(Fraction(km)) }
  [10, 15, 20, 25].map(km => "{traverse.to_keep_at(Fraction(km))}").join(" ")
}

test "the camp's fuel moves with the goal, and the larger amount is kept where it lands" {
  expect kept_after([]) == "20 30 5 0"
  expect kept_after([15]) == "0 30 5 0"
  expect kept_after([20]) == "0 30 20 0"
}

test "moving the goal again takes the camp's fuel on, and leaves a store as it was" {
  expect kept_after([each(10, 15, 20), 25]) == "0 30 5 20"
}
