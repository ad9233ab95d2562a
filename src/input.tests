import random
import ./helpers { number }
import ./sketch { random_sketch }

const valid = "capacity 100\ngoal 50\nstretch 0 60 2\n"

fn complaint(text: Str) -> Text {
  _ = parse(text) catch mistake { return "{mistake.line else 0}: {mistake.problem}" }
  "accepted"
}

test "lines come in any order, with comments and blank lines" {
  traverse = parse(
    "\u{feff}stretch 10 30 1/2\r\n\r\n# a comment\ngoal\t30 # the pole\n"
      + "  reserve 12.5\nstretch 0 10 2\ncapacity 100"
  )

  expect traverse.capacity == number("100") and traverse.load() == number("87.5")
  expect traverse.route.depth_at(traverse.goal_km) == number("30")
}

test "a comment ends at a carriage return" {
  forbidden = parse(valid + "# crevasses\rforbid 10 20\r").forbidden
  expect forbidden.all.map(zone => "{zone.from}-{zone.to}") == ["10-20"]
}

test "however the lines end, each is read and counted" {
  var rng = random.new(each(0..200))
  plain = random_sketch(edit rng).file()
  ends = ["\n", "\r\n", "\r", "\u{85}", "\u{2028}", "\u{2029}"]
  var mixed = ""
  for line in plain.lines() {
    mixed.add(line + ["", " # a comment"][rng.below(2)] + ends[rng.below(ends.size)])
  }

  expect parse(mixed) == parse(plain)
  expect complaint(mixed + "tank 5") == complaint(plain + "tank 5")
}

test "there's no reserve unless one is stated" { expect parse(valid).reserve.is_zero() }

test "a line that can't be read" {
  expect complaint(valid + "tank 5")
    == `4: "tank" isn't one of capacity, reserve, goal, stretch, cache, forbid, keep`
  expect complaint(valid + "stretch 60 70") == `4: expected "stretch FROM TO RATE"`
  expect complaint(valid + "reserve 5 L") == `4: expected "reserve LITRES"`
  expect complaint(valid + "reserve -5") == `4: "-5" isn't a number such as 12, 1.25 or 4/3`
}

test "a line that's missing or repeated" {
  expect complaint("") == `0: a line "capacity LITRES" is needed`
  expect complaint("capacity 1\ngoal 1") == `0: a line "stretch FROM TO RATE" is needed`
  expect complaint("capacity 1\nstretch 0 1 1") == `0: a line "goal KM" is needed`
  expect complaint(valid + "goal 40") == "4: the goal was already given on line 2"
}

test "a tractor that couldn't move" {
  expect complaint(valid.replace("100", "0")) == "1: the capacity has to be more than 0"
  expect complaint(valid + "reserve 100") == "4: the reserve has to be less than the capacity"
}

test "the stretches have to cover the way to the goal, once" {
  expect complaint(valid + "stretch 60 60 1") == "4: the stretch has to end after it begins"
  expect complaint(valid + "stretch 60 70 0") == "4: the burn rate has to be more than 0"
  expect complaint(valid + "stretch 59 70 1")
    == "4: the stretch overlaps the one that ends at km 60"
  expect complaint(valid + "stretch 61 70 1") == "4: no stretch covers km 60 to 61"
  expect complaint(valid.replace("stretch 0", "stretch 5")) == "3: no stretch covers km 0 to 5"
  expect complaint(valid.replace("50", "60.5")) == "2: no stretch covers km 60 to 60.5"
  expect complaint(valid.replace("50", "0")) == "2: the goal can't be at the base"
}

test "zones that touch are joined, and one can't be empty" {
  forbidden = parse(valid + "forbid 20 30\nforbid 40 99\nforbid 10 20").forbidden
  expect forbidden.all.map(zone => "{zone.from}-{zone.to}") == ["10-30", "40-99"]
  expect complaint(valid + "forbid 20 20") == "4: the zone has to end after it begins"
}

test "caches are put in order, and empty ones are left out" {
  caches = parse(valid + "cache 60 5\ncache 20 0\ncache 10.0 2").caches
  expect caches.all.map(cache => "{cache.km}: {cache.litres}") == ["10: 2", "60: 5"]
}

test "a cache has to be on the route, and outside the zones" {
  expect complaint(valid + "cache 0 5") == "4: the cache can't be at the base"
  expect complaint(valid + "cache 61 5") == "4: no stretch covers km 60 to 61"
  expect complaint(valid + "cache 10 5\nforbid 10 20") == "accepted"
  expect complaint(valid + "cache 11 5\nforbid 10 20")
    == "4: the cache is where depots are forbidden, from km 10 to 20"
}

test "caches are refused just if a km is repeated, with the first two lines at the lowest" {
  var rng = random.new(each(0..300))
  kms = List.filled_by(rng.below([6, 40][rng.below(2)]), _ => 1 + rng.below(8))
  var text = "{valid}"
  for km in kms {
    spellings: List<Text> = ["{km}", "0{km}", "{km}.0", "{3 * km}/3"]
    text.add("cache {spellings[rng.below(4)]} {rng.below(3)}\n")
  }

  for km in 1..=8 {
    var lines = List<Int>()
    for index, given in kms {
      if given == km { lines.push(index + 4) }
    }

    if lines is [first, second, ..] {
      expect complaint(text) == "{second}: a cache at km {km} was already given on line {first}"
      return
    }
  }

  expect complaint(text) == "accepted"
}

test "the fuel to keep is put in order, and keeping 0 is ignored" {
  kept = parse(valid + "keep 60 5\nkeep 20 0\ncache 10 9\nkeep 10.0 2").kept
  expect kept.all.map(each => "{each.km}: {each.litres}") == ["10: 2", "60: 5"]
  expect parse(valid + "keep 20 0") == parse(valid)
}

test "fuel has to be kept on the route, outside the zones, and by one line" {
  litres = each(0, 5)
  expect complaint(valid + "keep 10") == `4: expected "keep KM LITRES"`
  expect complaint(valid + "keep 0 {litres}") == "4: fuel can't be kept at the base"
  expect complaint(valid + "keep 61 {litres}") == "4: no stretch covers km 60 to 61"
  expect complaint(valid + "keep 40 {litres}\nkeep 55 {litres}\nforbid 40 55") == "accepted"
  expect complaint(valid + "keep 50 {litres}\nforbid 40 55")
    == "4: fuel can't be kept where depots are forbidden, from km 40 to 55"
  expect complaint(valid + "keep 10.0 {litres}\nkeep 20/2 7\nkeep 10 1")
    == "5: fuel to keep at km 10 was already given on line 4"
}

test "mistakes in the fuel to keep come last, and lowest km first" {
  expect complaint(valid + "keep 0 1\ncache 61 5") == "5: no stretch covers km 60 to 61"
  expect complaint(valid + "keep 61 1\nkeep 30 1\nkeep 30 1\nkeep 15 1\nforbid 10 20")
    == "7: fuel can't be kept where depots are forbidden, from km 10 to 20"
}

test "only keep takes the word goal, for its km and in lower case" {
  not_a_number = "isn't a number such as 12, 1.25 or 4/3"
  expect complaint("keep goal 5\n" + valid) == "accepted"
  expect complaint(valid + "keep Goal 5") == "4: \"Goal\" {not_a_number}"

  line = each("keep 5 goal", "keep goal goal", "cache goal 5", "forbid goal 55", "goal goal")
  expect complaint(valid + line) == "4: \"goal\" {not_a_number}"
}

test "keep goal is checked like any keep line, even if it keeps 0" {
  camp = "keep goal {each(0, 5)}\n"
  repeat = "5: fuel to keep at km 50 was already given on line 4"
  expect complaint(valid + camp + camp) == repeat
  expect complaint(valid + "keep 100/2 1\n" + camp) == repeat
  expect complaint(valid + camp + "forbid 40 55")
    == "4: fuel can't be kept where depots are forbidden, from km 40 to 55"
  expect complaint(valid + "keep goal") == `4: expected "keep KM LITRES"`
  expect complaint(camp + valid.replace("goal 50", "")) == `0: a line "goal KM" is needed`
  expect parse(valid + "keep goal 0") == parse(valid)
}

test "among other mistakes, keep goal has those of the goal's km" {
  var rng = random.new(each(0..1000))
  goal = [0, 30, 50, 50, 50, 61][rng.below(6)]
  others: List<Text> = ["keep goal 0", "keep goal", "keep goal x", "keep 50 1", "keep 0 1"]
    + ["keep 20 1", "keep 61 1", "forbid 10 25", "forbid 40 55", "cache 50 1", "goal 30"]
  var lines: List<Text> = ["capacity 100", "goal {goal}", "stretch 0 60 2", "keep goal 5"]
  for _ in 0..rng.below(4) { lines.push(others[rng.below(others.size)]) }
  rng.shuffle(edit lines)
  text = lines.join("\n")
  expect complaint(text) == complaint(text.replace("keep goal", "keep {goal}"))
}

// A number between `whole` and the next, as it's written in full.
fn in_full(edit rng: random.Rng, whole: Int) -> Text {
  if rng.below(4) == 0 { return "{7 * whole + 1 + rng.below(6)}/7" }
  var text = "{whole}."
  for _ in 0..rng.below(30) { text.add("{rng.below(10)}") }
  text + "{1 + rng.below(9)}"
}

test "every message gives its numbers in full" {
  var rng = random.new(each(0..200))
  (near, far) = (in_full(edit rng, 70), in_full(edit rng, 80))
  route = "{valid}stretch 60 {near} 1\n"
  gap = "no stretch covers km {near} to {far}"
  expect complaint(route + "stretch {far} 99 1") == "5: {gap}"
  expect complaint(route + "cache {far} 1") == "5: {gap}"
  expect complaint(route + "keep {far} 1") == "5: {gap}"
  expect complaint(route.replace("goal 50", "goal {far}")) == "2: {gap}"
  expect complaint(route + "stretch 65 99 1")
    == "5: the stretch overlaps the one that ends at km {near}"
  expect complaint(route + "cache {near} 1\ncache {near} 2")
    == "6: a cache at km {near} was already given on line 5"
  expect complaint(valid + "stretch 60 99 1\ncache 75 1\nforbid {near} {far}")
    == "5: the cache is where depots are forbidden, from km {near} to {far}"
  expect complaint(route + "keep {near} 1\nkeep {near} 2")
    == "6: fuel to keep at km {near} was already given on line 5"
  expect complaint(valid + "stretch 60 99 1\nkeep 75 1\nforbid {near} {far}")
    == "5: fuel can't be kept where depots are forbidden, from km {near} to {far}"
}
