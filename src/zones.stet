// The places where depots are forbidden. The points may be in km or in depths.
import ./fraction { Fraction, is_less, larger }

// A depot may stand at either end of a zone, but not between them.
pub data Zone { from: Fraction, to: Fraction }

pub spec fn Zone.surrounds(self, point: Fraction) -> Bool {
  is_less(@from, point) and is_less(point, @to)
}

pub type Zones { pub readonly all: List<Zone> }
  claim are_in_order(@all)

// None is empty, and each ends by the time that any later one begins.
pub spec fn are_in_order(zones: [Zone]) -> Bool {
  (every zone in zones { is_less(zone.from, zone.to) }) and every later in 0..zones.size {
    every earlier in 0..later { not is_less(zones[later].from, zones[earlier].to) }
  }
}

pub spec fn Zones.forbid(self, point: Fraction) -> Bool {
  any zone in @all { zone.surrounds(point) }
}

pub fn Zones.new(take all: List<Zone>) -> Zones {
  claim result.all == old all

  for index, zone in all {
    if not zone.from.is_below(zone.to) or (index > 0 and zone.from.is_below(all[index - 1].to)) {
      panic("the zones are in order")
    }
  }

  Zones { all }
}

// Adds a zone that begins no earlier than the others. Zones that overlap or touch become one, since
// the point where two of them meet is no safer than the rest.
pub fn Zones.add(edit self, zone: Zone) {
  require zone.from.is_below(zone.to)
  require @all.is_empty() or not zone.from.is_below(@all[@all.size - 1].from)

  // This forbids the zone, and the end of one that it carries on from. It changes nothing else.
  claim every point: Fraction {
    @forbid(point)
      == ((old self).forbid(point)
        or zone.surrounds(point)
        or ((old @all).last() is some(before) and meet_at(before, zone, point)))
  }

  if edit @all.last() is some(last) and not zone.from.is_above(last.to) {
    last.to = larger(last.to, zone.to)
  } else {
    @all.push(zone)
  }
}

// Whether `near` covers the ground just before the point, and `far` the ground just after it.
pub spec fn meet_at(near: Zone, far: Zone, point: Fraction) -> Bool {
  is_less(near.from, point)
    and not is_less(near.to, point)
    and not is_less(point, far.from)
    and is_less(point, far.to)
}

// Returns the zone that forbids a depot at this point.
pub fn Zones.around(self, point: Fraction) -> Zone? {
  claim (result is not none) == @forbid(point)
  claim if result is some(found) { @all.has(found) and found.surrounds(point) }

  passed = @all.partition_point(each => not each.to.is_above(point))
  prove passed == 0 or not is_less(point, @all[passed - 1].to)
  zone = try @all.get(passed)
  if zone.from.is_below(point) { zone } else { none }
}

// Returns the farthest zone that begins before this point.
pub fn Zones.last_before(self, point: Fraction) -> Zone? {
  @all.get(@all.partition_point(zone => zone.from.is_below(point)) - 1)
}

// Returns the zones with every point negated.
pub fn Zones.mirrored(self) -> Zones {
  Zones(@all.reversed().map(zone => Zone { from: zone.to.negated(), to: zone.from.negated() }))
}
