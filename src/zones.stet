// The places where depots are forbidden. The points may be in km or in depths.
import ./fraction { Fraction, larger }

// A depot may stand at either end of a zone, but not between them.
pub data Zone { from: Fraction, to: Fraction }

// The zones are in order, and don't overlap.
pub data Zones { all: List<Zone> = [] }

// Adds a zone that begins no earlier than the others. Zones that overlap or touch become one, since
// the point where two of them meet is no safer than the rest.
pub fn Zones.add(edit self, zone: Zone) {
  if edit @all.last() is some(last) and not zone.from.is_above(last.to) {
    last.to = larger(last.to, zone.to)
  } else {
    @all.push(zone)
  }
}

// Returns the zone that forbids a depot at this point.
pub fn Zones.around(self, point: Fraction) -> Zone? {
  zone = try @all.get(@all.partition_point(each => not each.to.is_above(point)))
  if zone.from.is_below(point) { zone } else { none }
}

// Returns the zones with every point negated.
pub fn Zones.mirrored(self) -> Zones {
  Zones {
    all: @all.reversed().map(zone => Zone { from: zone.to.negated(), to: zone.from.negated() }),
  }
}
