// Reads the text that describes a traverse. README.md has the format.
import ./amounts { Amount, Amounts }
import ./fraction { Fraction, is_less, is_same }
import ./route { Route }
import ./traverse { Traverse }
import ./wording { Wording }
import ./zones { Zone, Zones }

// Something that's wrong with the text. It has no line if the mistake is that a line is missing.
pub data Mistake { line: Int?, problem: Text }

pub fn Mistake.message(self) -> Text {
  if @line is some(line) { "line {line}: {@problem}" } else { @problem }
}

table Keyword | operands: Str  | count: Int {
  capacity    | "LITRES"       | 1
  reserve     | "LITRES"       | 1
  goal        | "KM"           | 1
  stretch     | "FROM TO RATE" | 3
  cache       | "KM LITRES"    | 2
  forbid      | "FROM TO"      | 2
  keep        | "KM LITRES"    | 2
  keep_goal   | "LITRES"       | 1
}

// `keep goal` is two words, so a line can begin with any keyword but that.
const first_words: List<Keyword> = Keyword.all.filter(keyword => keyword != :keep_goal)

// One line, which has as many numbers as its keyword takes.
type Entry { line: Int, keyword: Keyword, numbers: List<Fraction> }

fn Entry.mistake(self, problem: Str) -> Mistake { Mistake { line: @line, problem } }

pub fn parse(text: Str) -> Traverse {
  claim if succeeds and parse_entries(text) returns lines {
    every entry in lines {
      (if entry.keyword == :stretch { entry.is_stretch_of(result.route) })
        and (if entry.keyword == :forbid { entry.is_zone_of(result.forbidden) })
    }
  }

  claim if succeeds and parse_entries(text) returns lines {
    are_amounts_of(lines, :cache, result.caches) and are_amounts_of(lines, :keep, result.kept)
  }

  // The camp's fuel is what a `keep goal` line gives, and there's none without such a line.
  claim if succeeds and parse_entries(text) returns lines {
    if lines.any(entry => entry.keyword == :keep_goal) {
      any entry in lines {
        entry.keyword == :keep_goal and entry.numbers.first() == result.camp_fuel
      }
    } else {
      result.camp_fuel.top() == 0
    }
  }

  // No other line keeps fuel at the camp's km.
  claim if succeeds and parse_entries(text) returns lines {
    are_apart(lines, [:keep, :keep_goal], result.goal_km)
  }

  entries = parse_entries(text)
  capacity = parse_capacity(entries)
  reserve = parse_reserve(entries, capacity)
  route = parse_route(entries)
  goal_km = parse_goal(entries, route)
  forbidden = parse_zones(entries)
  check_places(entries, [:cache], :cached, goal_km, route, forbidden)
  check_places(entries, [:keep, :keep_goal], :kept, goal_km, route, forbidden)
  (caches, kept) = (amounts_of(entries, :cache), amounts_of(entries, :keep))
  camp_fuel = entries.first_where(entry => entry.keyword == :keep_goal)?.numbers[0] else Fraction(0)
  Traverse { capacity, reserve, goal_km, route, forbidden, caches, kept, camp_fuel }
}

fn parse_entries(text: Str) -> List<Entry> {
  var entries = List<Entry>()
  plain = with_plain_line_ends(text.trim_prefix("\u{feff}"))
  for index, line in plain.lines() {
    (content, _comment) = line.cut('#')
    words = content.words().list()
    if not words.is_empty() { entries.push(parse_entry(index + 1, words[0], words[1..])) }
  }

  entries
}

// A comment runs to the end of its line, so an end that we missed would hide the lines after it.
fn with_plain_line_ends(text: Str) -> Text {
  var plain = text.replace("\r\n", "\n")
  for end in ["\r", "\u{85}", "\u{2028}", "\u{2029}"] { plain = plain.replace(end, "\n") }
  plain
}

fn parse_entry(line: Int, name: Str, operands: [Str]) -> Entry {
  keyword = first_words.first_where(each => each.name == name) else {
    names = first_words.map(each => each.name).join(", ")
    fail Mistake { line, problem: "\"{name}\" isn't one of {names}" }
  }

  if operands.size != keyword.count {
    fail Mistake { line, problem: "expected \"{name} {keyword.operands}\"" }
  }

  names_goal = keyword == :keep and operands[0] == "goal"
  var numbers = List<Fraction>()
  for operand in if names_goal { operands[1..] } else { operands } {
    number = fraction.parse(operand)
      else fail Mistake { line, problem: "\"{operand}\" isn't a number such as 12, 1.25 or 4/3" }

    numbers.push(number)
  }

  Entry { line, keyword: if names_goal { :keep_goal } else { keyword }, numbers }
}

// Returns the entries that have this keyword, in the order of their first numbers, and then of
// their lines.
fn in_order(entries: [Entry], keyword: Keyword) -> List<Entry> {
  claim every entry in entries {
    if entry.keyword == keyword { result.has(entry) }
  }

  claim every entry in result { entry.keyword == keyword and entries.has(entry) }

  var found = entries.filter(entry => entry.keyword == keyword)
  found.sort_with((a, b) => a.numbers[0].is_below(b.numbers[0]))
  found
}

fn at_most_one(entries: [Entry], keyword: Keyword) -> Entry? {
  var found = entries.filter(entry => entry.keyword == keyword)
  if found.size > 1 {
    fail found[1].mistake("the {keyword.name} was already given on line {found[0].line}")
  }

  found.pop()
}

fn required(entries: [Entry], keyword: Keyword) -> Entry {
  at_most_one(entries, keyword) else fail missing(keyword)
}

fn missing(keyword: Keyword) -> Mistake {
  Mistake { line: none, problem: "a line \"{keyword.name} {keyword.operands}\" is needed" }
}

fn parse_capacity(entries: [Entry]) -> Fraction {
  entry = required(entries, :capacity)
  if entry.numbers[0].is_zero() { fail entry.mistake("the capacity has to be more than 0") }
  entry.numbers[0]
}

fn parse_reserve(entries: [Entry], capacity: Fraction) -> Fraction {
  entry = at_most_one(entries, :reserve) else return Fraction(0)
  if not entry.numbers[0].is_below(capacity) {
    fail entry.mistake("the reserve has to be less than the capacity")
  }

  entry.numbers[0]
}

spec fn Entry.is_stretch_of(self, route: Route) -> Bool {
  @numbers is [from, to, rate, ..] and route.has_stretch(from, to, rate)
}

fn parse_route(entries: [Entry]) -> Route {
  claim if succeeds {
    every entry in entries {
      if entry.keyword == :stretch { entry.is_stretch_of(result) }
    }
  }

  var route = Route()
  lines = in_order(entries, :stretch)
  for index, entry in lines {
    invariant every done in 0..index { lines[done].is_stretch_of(route) }

    (from, to, rate) = (entry.numbers[0], entry.numbers[1], entry.numbers[2])
    if not to.is_above(from) { fail entry.mistake("the stretch has to end after it begins") }
    if rate.is_zero() { fail entry.mistake("the burn rate has to be more than 0") }
    if from.is_below(route.end_km) {
      fail entry.mistake("the stretch overlaps the one that ends at km {route.end_km}")
    }

    if from.is_above(route.end_km) {
      fail entry.mistake("no stretch covers km {route.end_km} to {from}")
    }

    // allow(slow-guard): its only loop is over the digits of two numbers.
    route.extend(to, rate)
  }

  if route.end_km.is_zero() { fail missing(:stretch) }
  route
}

fn parse_goal(entries: [Entry], route: Route) -> Fraction {
  entry = required(entries, :goal)
  km = entry.numbers[0]
  if km.is_zero() { fail entry.mistake("the goal can't be at the base") }
  check_on_route(entry, km, route)
  km
}

fn check_on_route(entry: Entry, km: Fraction, route: Route) {
  if km.is_above(route.end_km) {
    fail entry.mistake("no stretch covers km {route.end_km} to {km}")
  }
}

spec fn Entry.is_zone_of(self, forbidden: Zones) -> Bool {
  @numbers is [from, to, ..] and every km: Fraction {
    if is_less(from, km) and is_less(km, to) { forbidden.forbid(km) }
  }
}

fn parse_zones(entries: [Entry]) -> Zones {
  claim if succeeds {
    every entry in entries {
      if entry.keyword == :forbid { entry.is_zone_of(result) }
    }
  }

  var forbidden = Zones([])
  lines = in_order(entries, :forbid)
  for index, entry in lines {
    invariant every done in 0..index { lines[done].is_zone_of(forbidden) }

    zone = Zone { from: entry.numbers[0], to: entry.numbers[1] }
    if not zone.to.is_above(zone.from) { fail entry.mistake("the zone has to end after it begins") }

    // allow(slow-guard): its only loop is over the digits of two numbers.
    forbidden.add(zone)
  }

  forbidden
}

// Where the fuel of a `cache` or `keep` line is.
fn Entry.km(self, goal_km: Fraction) -> Fraction {
  claim result == @place(goal_km)

  if @keyword == :keep_goal { goal_km } else { @numbers[0] }
}

spec fn Entry.place(self, goal_km: Fraction) -> Fraction? {
  if @keyword == :keep_goal { goal_km } else { @numbers.first() }
}

spec fn Entry.is_before(self, other: Entry, goal_km: Fraction) -> Bool {
  @place(goal_km) is some(km) and other.place(goal_km) is some(other_km) and is_less(km, other_km)
}

// No two lines that have any of these keywords are at the same km.
spec fn are_apart(entries: [Entry], keywords: [Keyword], goal_km: Fraction) -> Bool {
  opaque
  every one in entries {
    every other in entries {
      if keywords.has(one.keyword) and keywords.has(other.keyword) {
        one == other or one.is_before(other, goal_km) or other.is_before(one, goal_km)
      }
    }
  }
}

// Refuses fuel that's in the wrong place, even if there's 0 of it. The lowest km comes first.
fn check_places(
  entries: [Entry],
  keywords: [Keyword],
  wording: Wording,
  goal_km: Fraction,
  route: Route,
  forbidden: Zones,
) {
  claim if succeeds { are_apart(entries, keywords, goal_km) }

  var lines = entries.filter(entry => keywords.has(entry.keyword))
  lines.sort_with((a, b) => a.km(goal_km).is_below(b.km(goal_km)))
  for index, entry in lines {
    invariant every later in 0..index {
      every earlier in 0..later { lines[earlier].is_before(lines[later], goal_km) }
    }

    km = entry.km(goal_km)
    if km.is_zero() { fail entry.mistake(wording.at_base()) }
    check_on_route(entry, km, route)
    if lines.get(index - 1) is some(before) and not before.km(goal_km).is_below(km) {
      fail entry.mistake(wording.given_twice("{km}", before.line))
    }

    if forbidden.around(km) is some(zone) {
      fail entry.mistake(wording.in_zone("{zone.from}", "{zone.to}"))
    }
  }
}

spec fn Entry.gives(self, amount: Amount) -> Bool {
  @numbers is [km, litres, ..] and amount.km == km and amount.litres == litres
}

// Each amount is just what one line with that keyword says, and no such line is left out unless it
// says 0.
spec fn are_amounts_of(entries: [Entry], keyword: Keyword, found: Amounts) -> Bool {
  (every amount in found.all {
    any entry in entries { entry.keyword == keyword and entry.gives(amount) }
  })
    and every entry in entries {
      if entry.keyword == keyword and entry.numbers is [_, litres, ..] and litres.top() > 0 {
        any amount in found.all { entry.gives(amount) }
      }
    }
}

// The lines have to have passed `check_places`.
fn amounts_of(entries: [Entry], keyword: Keyword) -> Amounts {
  claim are_amounts_of(entries, keyword, result)

  var found = Amounts()
  lines = in_order(entries, keyword)
  for index, entry in lines {
    invariant are_amounts_of(lines[..index], keyword, found)

    (km, litres) = (entry.numbers[0], entry.numbers[1])

    // allow(slow-guard): its only loop is over the digits of two numbers.
    if litres.is_positive() { found.add(Amount { km, litres }) }
  }

  found
}
