import random
import ./helpers { number }
import ./input
import ./planner

// A few metres from that km, or right on it.
fn near(edit rng: random.Rng, km: Int) -> Fraction {
  Fraction(km).plus(Fraction(rng.below(25) - 12).over(Fraction([100, 1000, 3000][rng.below(3)])))
}

// The zones' edges, the caches and the goal crowd around the same few km, so that rounding often
// takes a place across an edge.
fn crowded_traverse(edit rng: random.Rng) -> Traverse {
  var text = "capacity 100\ngoal {near(edit rng, 10 * (5 + rng.below(4)))}\nstretch 0 100 1\n"
  for km in 10..=80 by 10 {
    if rng.below(2) == 0 {
      text.add("forbid {near(edit rng, km)} {near(edit rng, km + 10)}\n")
    }
  }

  forbidden = input.parse(text).forbidden
  for km in 10..=90 by 10 {
    at = near(edit rng, km)
    if rng.below(4) == 0 and forbidden.around(at) is none {
      text.add("cache {at} {rng.below(60)}\n")
    }
  }

  input.parse(text)
}

// Returns the opening paragraph, the places, the trips and the fuel.
fn sections(traverse: Traverse, notation: Notation) -> List<Text> {
  printed = describe(traverse, planner.best_plan(traverse, 100), notation)
  printed.split_text("\n\n").map(section => "{section}")
}

// Returns the goal's km in the opening paragraph, and then each place's in the table.
fn printed_kms(traverse: Traverse, notation: Notation) -> List<Text> {
  parts = sections(traverse, notation)
  var kms: List<Text> = [parts[0].words().list()[2]]
  for row in parts[1].lines()[1..] {
    words = row.words().list()
    kms.push(words[words.size - 5])
  }

  kms
}

fn is_in_zone(traverse: Traverse, km: Str) -> Bool {
  traverse.forbidden.around(number(km.trim_prefix("~"))) is not none
}

test "a km is rounded unless that would move its place into a zone" {
  var rng = random.new(each(0..500))
  traverse = crowded_traverse(edit rng)
  exact = printed_kms(traverse, :exact)
  for index, shown in printed_kms(traverse, :rounded) {
    km = number(exact[index])
    if is_in_zone(traverse, exact[index]) {
      expect km == traverse.goal_km and shown == km.rounded_text()
    } else if is_in_zone(traverse, km.rounded_text()) {
      expect fraction.parse(shown) == km
    } else {
      expect shown == km.rounded_text()
    }
  }
}

test "a cache or the goal is shown in full too, at either edge" {
  traverse = input.parse(
    "capacity 100\ngoal 39.996\nstretch 0 50 1\nforbid 39.998 45\n"
      + "forbid 5 31/3\ncache 31/3 1\nforbid 62/3 30\ncache 62/3 1\ncache 30.001 1"
  )

  expect printed_kms(traverse, :rounded) == ["39.996", "31/3", "62/3", "~30.00", "39.996"]
}

// A number near `whole`, which now and then needs rounding.
fn mostly_whole(edit rng: random.Rng, whole: Int) -> Fraction {
  if rng.below(6) == 0 { near(edit rng, whole) } else { Fraction(whole) }
}

test "the opening paragraph ends with a warning just if a place or a trip has a rounded figure" {
  var rng = random.new(each(0..500))
  traverse = input.parse("""
    capacity {mostly_whole(edit rng, 130)}
    reserve {mostly_whole(edit rng, 10)}
    goal {mostly_whole(edit rng, 30 + rng.below(60))}
    stretch 0 100 {mostly_whole(edit rng, 1)}
    cache {mostly_whole(edit rng, 1 + rng.below(99))} {mostly_whole(edit rng, 1 + rng.below(200))}
    """)

  parts = sections(traverse, each(Notation.all))
  is_rounded = parts[1].contains("~") or parts[2].contains("~")
  expect parts[0].count("Figures with ~") == (if is_rounded { 1 } else { 0 })
  expect parts[0].ends_with("--exact gives the true ones.") == is_rounded
}

test "stores are numbered by km, and their km is shown as a depot's is" {
  traverse = input.parse(
    "capacity 100\ngoal 20\nstretch 0 50 1\nforbid 5 10.124\ncache 25 0\ncache 30 1\n"
      + "keep 30 2\nkeep 25 1\nkeep 20 1\nkeep 15.001 1\nkeep 10.124 1"
  )

  parts = sections(traverse, :rounded)
  expect parts[0].contains("\nThe tractor goes on past the goal, to stock cache 1.\n")
  expect parts[1].lines()[1..].map(row => "{row[..15]}") == [
    "store 1  10.124",
    "store 2  ~15.00",
    "goal         20",
    "store 3      25",
    "cache 1      30",
  ]
}

test "a cache that holds just what's kept gives the same trips as no cache" {
  text = "capacity 100\ngoal 80\nstretch 0 100 1\n"
  km = each(1, 20, 79, 80, 81)
  expect sections(input.parse(text + "cache {km} 500\nkeep {km} 500"), :exact)[2]
    == sections(input.parse(text), :exact)[2]
}
