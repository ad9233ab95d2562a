// Works backward along the route, to find where the depots go.
//
// A *leg* joins two depots. The tractor moves all that's needed farther on across one leg before it
// starts the next. To move n loads it crosses 2n - 1 times, so a leg should have as few loads as
// will do, and should go back until those loads are full. The leg before it then has one more.
//
// Every point here is a depth (see route.stet), and no amount includes the reserve.
import big
import ./fraction { Fraction, larger, smaller }
import ./zones { Zone, Zones }

pub data Leg {
  from: Fraction,
  to: Fraction,
  loads: Int,
  delivers: Fraction,  // What's left of the loads at `to`, once the last has arrived.
}

pub fn Leg.length(self) -> Fraction { @to.minus(@from).abs() }

// What the leg uses up at its start.
pub fn Leg.needs(self) -> Fraction { @delivers.plus(@burn()) }

fn Leg.burn(self) -> Fraction { @length().times(crossings(@loads)) }

pub fn burn_of(legs: [Leg]) -> Fraction {
  var sum = Fraction(0)
  for leg in legs { sum = sum.plus(leg.burn()) }
  sum
}

pub fn crossings(loads: Int) -> Fraction { Fraction(2 * loads - 1) }

// What a full load leaves at the far end of a leg, if the tractor has to come back.
pub fn shuttle_gain(load: Fraction, length: Fraction) -> Fraction {
  load.minus(length.times(Fraction(2)))
}

pub fn is_too_long_to_shuttle(load: Fraction, length: Fraction) -> Bool {
  not shuttle_gain(load, length).is_positive()
}

// What limits a leg.
pub data Ground { load: Fraction, max_loads: Int, zones: Zones, estimate: Estimate? = none }

// Each further load adds a leg and lengthens the fractions, so thousands take minutes to work out.
// An estimate is exact up to `fineness` loads. Beyond that it goes in strides, over each of which
// the loads change by about one in `fineness`. Its legs aren't for driving.
pub data Estimate { fineness: Int, guess: Guess }

// If an estimate's guesses disagree, the next is this many times as fine. Those that were too rough
// then add little to the time that the last one takes.
pub const refinement = 4

pub type Guess =
  | best   // No more is needed than truly is, and no less comes home.
  | worst  // No less is needed, and no more comes home.

// A hopeful stride burns as if it had the fewest loads that any part of it has. Any other is a true
// leg, which does without the depots that might have stood along it.
pub data Stride { end: Fraction, is_hopeful: Bool }

// Returns the next stride from `at` down toward `stop`, or none if the leg has to be exact.
pub fn Ground.stride(self, at: Fraction, stop: Fraction, loads: Int) -> Stride? {
  estimate = try @estimate
  if loads <= estimate.fineness { return none }

  var end = larger(stop, at.minus(@load.over(Fraction(2 * estimate.fineness + 2))))
  if @zones.last_before(at) is some(zone) {
    if not zone.to.is_below(at) { return Stride { end: zone.from, is_hopeful: false } }
    end = larger(end, zone.to)
  }

  Stride { end, is_hopeful: estimate.guess is :best }
}

// The most fuel that may set out on one leg.
pub fn Ground.most_moved(self) -> Fraction { @load.times(Fraction(@max_loads)) }

// Allows no more loads than it takes to hold that much fuel.
pub fn Ground.limited_to(self, fuel: Fraction) -> Ground {
  loads = fuel.over(@load).round(:ceiling).to_int() else @max_loads
  Ground { ..self, max_loads: min(loads, @max_loads) }
}

// The reason that there's no plan.
pub type Obstacle =
  | too_many_loads
  | too_wide(Zone)  // A zone, or the part of one that has to be crossed.

// The fuel that has to be brought to a point.
pub data Demand {
  at: Fraction,
  amount: Fraction,
  // On its way back the tractor will run dry here, so the legs also have to lay fuel for whatever
  // they cover below this point.
  dry_at: Fraction,
}

// Returns the legs that meet the demand from `start`, with the last one first.
pub fn Ground.work_back(self, start: Fraction, take demand: Demand) -> List<Leg> {
  var legs = List<Leg>()
  while demand.at.is_above(start) {
    leg = @last_leg(start, demand)
    demand.at = leg.from
    demand.amount = leg.needs()
    legs.push(leg)
  }

  legs
}

fn Ground.last_leg(self, start: Fraction, demand: Demand) -> Leg {
  // The loads have to hold more than the amount, since some of them is burned on the way.
  loads = @count_loads(demand.amount.over(@load).round(:floor).add_int(1))
  stride = @stride(demand.at, start, loads) else return @longest_leg(start, demand, loads)
  if stride.is_hopeful { return demand.leg_from(stride.end, loads) }
  demand.leg_from(stride.end, @loads_across(Zone { from: stride.end, to: demand.at }, demand))
}

fn Ground.longest_leg(self, start: Fraction, demand: Demand, loads: Int) -> Leg {
  from = @farthest_start(demand, loads)
  if not from.is_above(start) { return demand.leg_from(start, loads) }
  zone = @zones.around(from) else return demand.leg_from(from, loads)

  // The depot can't go there. Keep to these few loads as far back as the zone's edge, and from
  // there use as many as it takes to cross the whole zone.
  if zone.to.is_below(demand.at) { return demand.leg_from(zone.to, loads) }
  @longest_leg(start, demand, @loads_across(zone, demand))
}

// Solves `delivers + (2n - 1) × width <= n × load` for the least n, given that 1 is too few.
fn Ground.loads_across(self, zone: Zone, demand: Demand) -> Int {
  leg = demand.leg_from(zone.from, 1)
  gain = shuttle_gain(@load, leg.length())
  if not gain.is_positive() { fail Obstacle.too_wide(Zone { from: leg.from, to: leg.to }) }
  @count_loads(leg.delivers.minus(leg.length()).over(gain).round(:ceiling))
}

fn Ground.count_loads(self, count: big.Integer) -> Int {
  if count.to_int() is some(loads) and loads <= @max_loads { return loads }
  fail Obstacle.too_many_loads
}

// Solves for the start of the leg whose loads are all full. For n loads and a length x, that's
//
//     amount + (2n - 1) x + max(0, x - covered) = n × load
//
// where `covered` is the part of the way back that needs no fuel laid for it.
fn Ground.farthest_start(self, demand: Demand, loads: Int) -> Fraction {
  to_burn = @load.times(Fraction(loads)).minus(demand.amount)
  covered = demand.at.excess_over(demand.dry_at)
  if_all_covered = to_burn.over(crossings(loads))
  if_laying_fuel = to_burn.plus(covered).over(Fraction(2 * loads))
  demand.at.minus(smaller(if_all_covered, if_laying_fuel))
}

fn Demand.leg_from(self, from: Fraction, loads: Int) -> Leg {
  for_way_back = smaller(@dry_at, @at).excess_over(from)
  Leg { from, to: @at, loads, delivers: @amount.plus(for_way_back) }
}
