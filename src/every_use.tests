// A model of what's burned. It tries every site to turn at, and every whole number of litres that
// each cache could give. It shares no code with the program.
import ./forward { least_to_deliver, most_delivered }
import ./search { World }

// For what has to be brought to a site, and what's spare there on the way back, the least that's
// taken from the caches from there on, less what's delivered.
type Ways = Map<(Int, Int), Int>

// Returns the least that's drawn from the base, and the least that such a plan burns.
pub fn least_drawn_and_burned(world: World) -> (Int, Int)? {
  lacking = world.kept.keys().filter(site => world.kept_at(site) > world.caches[site])
  var ways: Ways = Map()
  for site in reverse 1..world.depths.size {
    if site >= max(world.goal, lacking.max() else 0) { offer(edit ways, 0, 0, 0) }
    ways = use_site(ways, world.caches[site] - world.kept_at(site))
    ways = cross(world, ways, world.depths[site] - world.depths[site - 1])
  }

  ways.map((way, taken) => (way.0, way.0 + taken)).min()
}

fn offer(edit ways: Ways, needed: Int, spare: Int, taken: Int) {
  edit least = ways.get_or_insert((needed, spare), taken)
  least = min(least, taken)
}

// If `usable` is negative, the site lacks that much.
fn use_site(beyond: Ways, usable: Int) -> Ways {
  var ways: Ways = Map()
  for (needed, spare), taken in beyond {
    for given in min(usable, needed)..=usable {
      going_out = if given < 0 { min(0, spare + given) } else { min(given, needed) }
      offer(edit ways, needed - going_out, spare + given - going_out, taken + given)
    }
  }

  ways
}

fn cross(world: World, beyond: Ways, burn: Int) -> Ways {
  var ways: Ways = Map()
  for (needed, spare), taken in beyond {
    sets_out = least_to_deliver(world, needed + max(0, burn - spare), burn) else continue
    offer(edit ways, sets_out, most_delivered(world, max(spare, burn), burn), taken)
  }

  ways
}
