// The rows of the trip table, and what a driver would find by following them.
import big { Integer }
import ./ledger { Ledger, Orders, Record, Site, base }

// Some trips in a row that went just the same way.
pub data Run { record: Record, times: Int }

// The part of the books that no trip changes.
pub spec data Terms { capacity: Int, reserve: Int, sites: List<Site>, cached: List<Integer> }

pub spec fn terms_of(books: Ledger) -> Terms {
  Terms {
    capacity: books.capacity.value(),
    reserve: books.reserve.value(),
    sites: books.sites,
    cached: books.cached,
  }
}

pub spec fn ends_at(record: Record) -> Int {
  if record.orders.comes_back { record.from } else { record.orders.to }
}

// What one trip adds to the fuel at a site.
pub spec fn gain_at(record: Record, site: Int) -> Int {
  (if site == record.orders.to { record.orders.leaves.value() } else { 0 })
    - (if site == record.from and site != base { record.orders.takes.value() } else { 0 })
}

pub spec fn place_after(runs: [Run]) -> Int {
  if runs.last() is some(run) { ends_at(run.record) } else { base }
}

pub spec fn burned_by(runs: [Run]) -> Int { runs.sum(run => run.times * run.record.burns.value()) }

pub spec fn taken_from_base(runs: [Run]) -> Int {
  runs.sum(run => if run.record.from == base {
    run.times * run.record.orders.takes.value()
  } else {
    0
  })
}

pub spec fn Terms.tank_after(self, runs: [Run]) -> Int {
  if runs.last() is some(run) { run.record.ends.value() } else { @reserve }
}

pub spec fn Terms.stock_after(self, runs: [Run], site: Int) -> Int {
  (@cached.get(site)?.value() else 0) + runs.sum(run => run.times * gain_at(run.record, site))
}

// What may never be taken from a site: what's to be kept there, or what it began with if that's
// less.
pub spec fn Terms.protected_at(self, site: Int) -> Int {
  min(@sites.get(site)?.kept.value() else 0, @cached.get(site)?.value() else 0)
}

// The trip's figures add up, it keeps within the tractor's limits, and it lays no forbidden depot.
pub spec fn Terms.allow(self, record: Record) -> Bool {
  opaque
  orders = record.orders
  from = @sites.get(record.from) else return false
  to = @sites.get(orders.to) else return false
  one_way = (to.depth.value() - from.depth.value()).abs()
  orders.takes.value() >= 0
    and orders.leaves.value() >= 0
    and record.burns.value() == (if orders.comes_back { 2 * one_way } else { one_way })
    and record.ends.value()
      == record.sets_out.value() - record.burns.value() - orders.leaves.value()
    and record.sets_out.value() <= @capacity
    and record.ends.value() >= @reserve
    and (orders.leaves.value() == 0 or to.allows_depot)
}

// Each of the run's trips starts where the one before it ended, with what that left in the tank,
// and takes only fuel that's there by then and isn't protected.
pub spec fn Terms.can_follow(self, before: [Run], run: Run) -> Bool {
  record = run.record
  takes = record.orders.takes.value()
  must_stay = max(0, @protected_at(record.from))
  run.times >= 1
    and record.from == place_after(before)
    and record.sets_out.value() == @tank_after(before) + takes
    and (run.times == 1
      or (record.from == ends_at(record)
        and record.sets_out.value() == record.ends.value() + takes))
    and (record.from == base or every done in 0..run.times {
      takes + must_stay <= @stock_after(before, record.from) + done * gain_at(record, record.from)
    })
}

pub spec fn Terms.can_be_driven(self, runs: [Run]) -> Bool {
  last = runs.last() else return true
  before = runs[..runs.size - 1]
  @can_be_driven(before) and @allow(last.record) and @can_follow(before, last)
}

// The runs can be driven as they're written, and with their counts they add up to the books.
pub spec fn account_for(runs: [Run], books: Ledger) -> Bool {
  opaque
  terms = terms_of(books)
  terms.can_be_driven(runs)
    and books.at == place_after(runs)
    and books.tank.value() == terms.tank_after(runs)
    and books.drawn.value() == terms.reserve + taken_from_base(runs)
    and books.burned.value() == burned_by(runs)
    and every site, stock in books.stocks { stock.value() == terms.stock_after(runs, site) }
}

// Drives one trip through the books, and writes it down.
pub fn drive_trip(edit books: Ledger, edit runs: List<Run>, orders: Orders) {
  proved require account_for(runs, books)
  claim if succeeds {
    account_for(runs, books) and runs.last()?.record.orders == orders
  }

  claim books.capacity == old books.capacity and books.reserve == old books.reserve
  claim books.sites == old books.sites and books.cached == old books.cached

  spec terms = terms_of(books)
  spec before = runs
  record = books.run(orders)
  spec trip = record
  add_record(edit runs, record)
  proof one_more_trip(terms, before, trip, runs)
  prove every site, stock in books.stocks { stock.value() == terms.stock_after(runs, site) } by {
    one_more_gain(terms, before, trip, runs, site)
  }
}

fn add_record(edit runs: List<Run>, take record: Record) {
  claim adds(old runs, old record, runs)

  if edit runs.last() is some(run) and run.record == record {
    run.times += 1
  } else {
    runs.push(Run { record, times: 1 })
  }
}

// Whether `after` is `before` with one more trip, in a row of its own or counted in the last row.
spec fn adds(before: [Run], record: Record, after: [Run]) -> Bool {
  opaque
  new = after.last() else return false
  rest = after[..after.size - 1]
  new.record == record
    and ((rest == before and new.times == 1)
      or (before.last() is some(last)
        and rest == before[..before.size - 1]
        and last.record == record
        and new.times == last.times + 1))
}

proof fn one_more_trip(terms: Terms, before: [Run], record: Record, after: [Run]) {
  require adds(before, record, after), terms.can_be_driven(before), terms.allow(record)
  require terms.can_follow(before, Run { record, times: 1 })
  claim terms.can_be_driven(after)
  claim place_after(after) == ends_at(record) and terms.tank_after(after) == record.ends.value()
  claim burned_by(after) == burned_by(before) + record.burns.value()
  claim taken_from_base(after)
    == taken_from_base(before) + (if record.from == base { record.orders.takes.value() } else { 0 })
}

proof fn one_more_gain(terms: Terms, before: [Run], record: Record, after: [Run], site: Int) {
  require adds(before, record, after)
  claim terms.stock_after(after, site) == terms.stock_after(before, site) + gain_at(record, site)
}
