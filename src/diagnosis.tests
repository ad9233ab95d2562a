import random
import ./input
import ./planner
import ./sketch { Sketch, Span, random_sketch, sketch_with_wide_zones }

fn whole(number: Fraction) -> Int { "{number}".to_int() else panic("it's a whole number") }

// Any way that the model finds is a real one, but its usual grid can miss one that's very tight.
fn finds_a_way(drawn: Sketch) -> Bool {
  [1, 4, 8].any(finer => drawn.has_a_way(finer * drawn.usual_steps(), none))
}

fn check_reason(drawn: Sketch, obstacle: Obstacle) {
  match obstacle {
    // Allowing more loads would help.
    :too_many_loads => expect finds_a_way(drawn)
    // No fuel at this zone's edge would be enough, with any number of loads. Past it, some would.
    :too_wide(zone) => {
      (from, to) = (whole(zone.from), whole(zone.to))
      expect drawn.zones.any(each => each.from == from and min(each.to, drawn.farthest()) == to)
      expect not drawn.beyond(from).has_a_way(drawn.usual_steps(), none)
      expect to == drawn.farthest() or finds_a_way(drawn.beyond(to))
    }
  }
}

test "the reason that there's no plan is the true one" {
  var rng = random.new(each(0..3000))
  drawn = random_sketch(edit rng)
  traverse = input.parse(drawn.file())
  _ = planner.best_plan(traverse, each(1, 2, 40)) catch obstacle {
    return check_reason(drawn, obstacle)
  }
}

test "a zone isn't blamed for what was too much to work out" {
  var rng = random.new(each(0..3000))
  drawn = random_sketch(edit rng)
  problem = planner.in_depths(input.parse(drawn.file()), 1)
  few = each(1..=3)
  if find_obstacle(problem, quick_limit: few, first_fineness: few) is :too_wide(zone) {
    expect not drawn.beyond(whole(zone.from)).has_a_way(drawn.usual_steps(), none)
  }
}

fn each_kind_of_sketch(edit rng: random.Rng) -> Sketch {
  if each(false, true) { sketch_with_wide_zones(edit rng) } else { random_sketch(edit rng) }
}

test "however little is worked out at first, the reason is true if the caches are within the limit" {
  var rng = random.new(each(0..1000))
  drawn = each_kind_of_sketch(edit rng)
  max_loads = drawn.caches.sum() / drawn.load + 1
  problem = planner.in_depths(input.parse(drawn.file()), max_loads)
  obstacle = find_obstacle(problem, quick_limit: 1, first_fineness: 1)
  check_reason(drawn, obstacle)
  for few in [2, 3, 100] {
    expect find_obstacle(problem, quick_limit: few, first_fineness: few) == obstacle
  }
}

test "the reason is the true one where fuel is kept" {
  set_time_limit(120s)
  var rng = random.new(each(0..1000))
  drawn = each_kind_of_sketch(edit rng).keeping_some(edit rng)
  traverse = input.parse(drawn.file())
  _ = planner.best_plan(traverse, [1, 2, 40][rng.below(3)]) catch obstacle {
    check_reason(drawn, obstacle)

    // It's the same however little is worked out at first, if the caches are within the limit.
    problem = planner.in_depths(traverse, drawn.caches.sum() / drawn.load + 1)
    expect find_obstacle(problem, quick_limit: 1, first_fineness: 1) == obstacle
  }
}

fn verdict(lines: Str, max_loads: Int) -> Text {
  traverse = input.parse("capacity 120\nstretch 0 9000 1\n{lines}")
  _ = planner.best_plan(traverse, max_loads) catch obstacle {
    return if obstacle is :too_wide(zone) { "{zone.from} to {zone.to}" } else { "loads" }
  }

  "a plan"
}

test "a zone isn't blamed if more loads would bring back enough to cross it" {
  lines = "goal 200\nforbid 0 100\ncache 100 80\ncache 200 1000"
  expect verdict(lines, 2) == "loads" and verdict(lines, 4) == "a plan"
}

test "the limit isn't blamed if a zone would still be in the way" {
  lines = "goal 9000\nforbid 10 200" + each("", "\ncache 300 1000000000000000000000000")
  expect verdict(lines, each(1, 50)) == "10 to 200"
}

test "the goal's zone isn't blamed if a cache beyond it would do" {
  expect verdict("goal 290\nforbid 10 190\nforbid 200 300\ncache 300 100", 50) == "10 to 190"
}

test "only one load comes back across a wide zone, to help with the next" {
  lines = "goal 161\nforbid 0 100\nforbid 101 161\ncache 161 1000\ncache 100 "
  expect verdict(lines + "81", 50) == "0 to 100" and verdict(lines + "82", 50) == "a plan"
}

test "a zone that huge caches hide from the first try is found at the full limit" {
  var lines = "goal 900\nforbid 0 100\ncache 900 110000"
  for km in 100..900 by 100 { lines.add("\ncache {km} 100") }
  expect verdict(lines, 100) == "loads" and verdict(lines, 1000) == "0 to 100"
}

test "a zone past the goal is in the way of a place that lacks fuel, and of no other" {
  lines = "goal {each(5, 20)}\nforbid 10 200\ncache 200 5\nkeep 200 "
  expect verdict(lines + "6", 50) == "10 to 200" and verdict(lines + "5", 50) == "a plan"
}

test "a billion litres to keep is answered at once, however many loads are allowed" {
  lines = "goal 50\nkeep 200 1000000000\n" + each("", "cache 8000 100000000\n")
  expect verdict(lines, each(1, 1000, 10_000_000)) == "loads"
  expect verdict(lines + "forbid 100 160", each(1000, 4_000_000_000)) == "100 to 160"
}

test "a huge cache beyond a zone that can be crossed doesn't hold up the answer" {
  lines = "goal 300\nkeep 50 1000000000\nforbid 200 260\ncache 300 5000000000"
  expect verdict(lines, 1_000_000) == "loads"
}
