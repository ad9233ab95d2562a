// Words a plan for the quartermaster.
import big { Integer }
import unicode { Align }
import ./fraction { Fraction }
import ./ledger { base }
import ./legs { Obstacle }
import ./logbook { Run }
import ./plan { Plan }
import ./traverse { Traverse }
import ./what_if { Farther, Price }
import ./wording { Wording }
import ./zones { Zones }

pub type Notation = rounded | exact

pub fn Notation.show(self, number: Fraction) -> Text {
  match self {
    :rounded => number.rounded_text()
    :exact => number.exact_text()
  }
}

// Shows the km of a place, in full if rounding would move it into a zone.
fn Notation.show_place(self, km: Fraction, forbidden: Zones) -> Text {
  if self is :rounded
      and forbidden.around(km) is none
      and forbidden.around(km.rounded()) is not none {
    return km.full_text()
  }

  @show(km)
}

// A site in the plan's books, and the work that was done there.
type Place { name: Text, km: Fraction, shuttles: Int = 0, laid: Integer = Integer.from_int(0) }

type Report { plan: read Plan, places: List<Place>, notation: Notation, keeps_fuel: Bool }

pub fn describe(traverse: Traverse, plan: Plan, notation: Notation) -> Text {
  proved require plan.is_for(traverse)

  report = Report {
    plan,
    places: places(traverse, plan),
    notation,
    keeps_fuel: traverse.keeps_fuel(),
  }

  tables = [report.place_table(traverse.forbidden), report.trip_table()].join("\n")
  warning = if tables.contains("~") { rounding_warning } else { "" }
  [report.summary(traverse) + warning, tables, report.account()].join("\n")
}

const rounding_warning = "Figures with ~ are rounded, and can leave the tractor a little short. "
  + "--exact gives the true ones.\n"

fn places(traverse: Traverse, plan: Plan) -> List<Place> {
  var all = List<Place>(), caches = 0, stores = 0, depots = 0
  for index, point in plan.points {
    km = point.km
    if index == base {
      all.push(Place { name: "base", km })
    } else if km == traverse.goal_km {
      all.push(Place { name: "goal", km })
    } else if not plan.books.cached[index].is_zero() {
      caches += 1
      all.push(Place { name: "cache {caches}", km })
    } else if not point.kept.is_zero() {
      stores += 1
      all.push(Place { name: "store {stores}", km })
    } else {
      depots += 1
      all.push(Place { name: "depot {depots}", km })
    }
  }

  for run in plan.runs {
    orders = run.record.orders
    edit place = all[orders.to]
    if orders.comes_back { place.shuttles += run.times }
    place.laid = place.laid.add(orders.leaves.mul_int(run.times))
  }

  all
}

fn Report.litres(self, units: Integer) -> Text { @notation.show(@plan.litres(units)) }

fn trips_text(count: Int) -> Text { count.with_noun("trip", "trips") }

fn Report.summary(self, traverse: Traverse) -> Text {
  goal = @notation.show_place(traverse.goal_km, traverse.forbidden)
  cost = @notation.show(@plan.cost())
  trips = trips_text(@plan.trip_count())
  var text = "To km {goal} and home takes {cost} L from the base, in {trips}.\n"
  farthest = @plan.runs.map(run => run.record.orders.to).max() else panic("a plan has trips")
  turn = @plan.points[farthest]
  if turn.km != traverse.goal_km {
    purpose = if turn.kept.is_above(turn.cached) { "to stock" } else { "for the fuel in" }
    text.add("The tractor goes on past the goal, {purpose} {@places[farthest].name}.\n")
  }

  text
}

fn Report.place_table(self, forbidden: Zones) -> Text {
  var rows: List<List<Text>> = [
    ["Place", "km", "Shuttles to it", "Holds at first", "Is brought", "Holds at last"],
  ]
  if @keeps_fuel { rows[0].push("To keep") }
  for index, place in @places {
    if index == base { continue }
    var row: List<Text> = [
      place.name,
      @notation.show_place(place.km, forbidden),
      "{place.shuttles}",
      @litres(@plan.books.cached[index]),
      @litres(place.laid),
      @litres(@plan.books.stocks[index]),
    ]

    if @keeps_fuel { row.push(@litres(@plan.books.sites[index].kept)) }
    rows.push(row)
  }

  format_table(rows, text_columns: 1)
}

fn Report.trip_table(self) -> Text {
  var rows: List<List<Text>> = [
    ["Trip", "Drive", "Take", "Set out with", "Burn", "Leave", "End with"],
  ]
  var done = 0
  for run in @plan.runs {
    trips = if run.times == 1 { "{done + 1}" } else { "{done + 1}-{done + run.times}" }
    rows.push([trips] + @trip_cells(run))
    done += run.times
  }

  reserve = @plan.books.reserve
  start = if reserve.is_zero() {
    ""
  } else {
    "First put the reserve of {@litres(reserve)} L in the tank.\n"
  }

  start + format_table(rows, text_columns: 2)
}

fn Report.trip_cells(self, run: Run) -> List<Text> {
  record = run.record
  orders = record.orders
  way_back = if orders.comes_back { " and back" } else { "" }
  [
    "{@places[record.from].name} to {@places[orders.to].name}{way_back}",
    @litres(orders.takes),
    @litres(record.sets_out),
    @litres(record.burns),
    @litres(orders.leaves),
    @litres(record.ends),
  ]
}

fn Report.account(self) -> Text {
  books = @plan.books
  var rows: List<List<Text>> = [
    ["Fuel", "L"],
    ["Drawn from the base", @litres(books.drawn)],
    ["Drawn from caches", @litres(books.drawn_from_caches())],
    ["Burned", @litres(books.burned)],
  ]

  // The row is only left out if the account balances without it.
  delivered = books.delivered()
  if @keeps_fuel or not delivered.is_zero() { rows.push(["Delivered", @litres(delivered)]) }
  rows.push(["Remaining in the tank", @litres(books.tank)])
  format_table(rows, text_columns: 1)
}

// The columns after the text hold numbers, and line up on the right.
fn format_table(rows: [List<Text>], text_columns: Int) -> Text {
  alignments =
    List.filled_by(rows[0].size, at => if at < text_columns { Align.left } else { Align.right })
  unicode.format_table(rows, alignments)
}

pub fn keeping_fuel(cost: Fraction, notation: Notation) -> Text {
  "Keeping fuel: {notation.show(cost)} L more from the base than keeping none."
}

// Gives the price of a goal that's `extra_km` farther, or says why there's none.
pub fn going_farther(
  traverse: Traverse,
  extra_km: Fraction,
  farther: Farther,
  max_loads: Int,
  notation: Notation,
) -> Text {
  is_off_route = traverse.goal_km.plus(extra_km).is_above(traverse.route.end_km)
  assuming = if is_off_route { ", at the last stretch's burn rate" } else { "" }
  outcome = match farther {
    :priced(price) => price_text(price, notation)
    :camp_in_zone(zone) => Wording.kept.in_zone(notation.show(zone.from), notation.show(zone.to))
    :no_plan(obstacle) => explain(obstacle, traverse, max_loads, notation)
  }

  "{notation.show(extra_km)} km farther{assuming}: {outcome}."
}

fn price_text(price: Price, notation: Notation) -> Text {
  direction = if price.extra.is_negative() { "less" } else { "more" }
  litres = notation.show(price.extra.abs())
  "{litres} L {direction} from the base, and {trips_text(price.trips)} in all"
}

// Says why there's no plan, and whether it's for the fuel that's kept.
pub fn no_plan(
  traverse: Traverse,
  obstacle: Obstacle,
  is_keeping_to_blame: Bool,
  max_loads: Int,
  notation: Notation,
) -> Text {
  reason = explain(obstacle, traverse, max_loads, notation)
  if is_keeping_to_blame { "{reason}. There is a plan without the keep lines" } else { reason }
}

fn explain(obstacle: Obstacle, traverse: Traverse, max_loads: Int, notation: Notation) -> Text {
  match obstacle {
    :too_many_loads => "no plan has at most {max_loads} loads on each leg. --max-loads allows more"
    :too_wide(zone) => {
      from = notation.show(traverse.route.km_at(zone.from))
      to = notation.show(traverse.route.km_at(zone.to))
      burn = notation.show(zone.to.minus(zone.from))
      "no plan gets across km {from} to {to} and home. Depots are forbidden there, and each way "
        + "burns {burn} L of a load of {notation.show(traverse.load())} L"
    }
  }
}
