// Traverses that are drawn in whole litres from the base. The program gets one as text, in km, and
// a model gets it as a world, so the two share no code.
import random
import ./forward
import ./search { World }

pub data Span { from: Int, to: Int }

pub data Sketch {
  load: Int,
  goal: Int,
  caches: List<Int>,  // What lies at each litre of the way.
  zones: List<Span>,  // In order. No two touch.
  climb: Int,  // A km burns a litre as far as this, and a third of one from there on.
  kept: Map<Int, Int> = Map(),  // What has to lie at each of these points in the end.
}

pub fn random_sketch(edit rng: random.Rng) -> Sketch {
  load = 4 + rng.below(13)
  end = load + rng.below(3 * load)
  var zones = List<Span>(), from = rng.below(2 * load)
  while from < end {
    to = from + 1 + rng.below([load / 3, load / 2 + 1, load + 1][rng.below(3)])
    zones.push(Span { from, to })
    from = to + 1 + rng.below(2 * load)
  }

  caches = List.filled(end + 1, 0)
  var sketch = Sketch { load, goal: 1 + rng.below(end), caches, zones, climb: 1 + rng.below(end) }
  for _ in 0..rng.below(8) {
    at = 1 + rng.below(end)
    if not sketch.forbids(at, 1) {
      sketch.caches[at] = rng.below(load * [1, 3, 12][rng.below(3)])
    }
  }

  sketch
}

pub fn sketch_that_keeps_fuel(edit rng: random.Rng) -> Sketch {
  random_sketch(edit rng).keeping_some(edit rng)
}

// A few wide zones, with small caches between them and a large one at the end.
pub fn sketch_with_wide_zones(edit rng: random.Rng) -> Sketch {
  load = 4 + rng.below(9)
  var zones = List<Span>(), caches: List<Int> = [0]
  for _ in 0..2 + rng.below(2) {
    (from, width) = (caches.size - 1, load.ceil_div(2) + rng.below(load / 2))
    zones.push(Span { from, to: from + width })
    caches.grow_by(width - 1, 0)
    for _ in 0..2 + rng.below(2 * load) {
      caches.push(if rng.below(3) == 0 { rng.below(load) } else { 0 })
    }
  }

  caches.push(rng.below(30 * load))
  Sketch { load, goal: caches.size - 1 - rng.below(load), caches, zones, climb: 1 }
}

// A cache near the base usually has fuel to spare, so many plans draw the same.
pub fn sketch_with_choices(edit rng: random.Rng) -> Sketch {
  var sketch = random_sketch(edit rng)
  for at in [1 + rng.below(sketch.load), 1 + rng.below(sketch.caches.size - 1)] {
    if not sketch.forbids(at, 1) { sketch.caches[at] = rng.below(20 * sketch.load) }
  }

  if rng.below(4) > 0 { sketch.keeping_some(edit rng) } else { sketch }
}

// Keeps fuel at a few points: some or all of a cache, or more than is there.
pub fn Sketch.keeping_some(self, edit rng: random.Rng) -> Sketch {
  var kept = Map<Int, Int>()
  for at, cached in @caches {
    odds = if cached > 0 or at == @goal { 3 } else { @caches.size }
    if at == 0 or @forbids(at, 1) or rng.below(odds) > 0 { continue }
    extra = 1 + rng.below([@load / 3, 3 * @load][rng.below(2)])
    kept[at] = [rng.below(cached + 1), cached, cached + extra, extra][rng.below(4)]
  }

  Sketch { ..self, kept }
}

// The goal, or the farthest point beyond it that lacks fuel.
pub fn Sketch.farthest(self) -> Int {
  max(@goal, @kept.keys().filter(at => @kept_at(at) > @caches[at]).max() else 0)
}

fn Sketch.kept_at(self, at: Int) -> Int { @kept.get(at) else 0 }

// The point is counted in steps, of which there are `steps` to a litre.
fn Sketch.forbids(self, point: Int, steps: Int) -> Bool {
  @zones.any(zone => zone.from * steps < point < zone.to * steps)
}

// The rest of the traverse, as if the base stood at `start`.
pub fn Sketch.beyond(self, start: Int) -> Sketch {
  zones = @zones.map(zone => Span { from: zone.from - start, to: zone.to - start })
  Sketch {
    load: @load,
    goal: @farthest() - start,
    caches: [0] + @caches[start + 1..],
    zones: zones.filter(zone => zone.from >= 0),
    climb: max(1, @climb - start),
    kept: Map.of(@kept.keys().filter(at => at > start), at => (at - start, @kept_at(at))),
  }
}

fn Sketch.km(self, depth: Int) -> Int { min(depth, @climb) + 3 * max(depth - @climb, 0) }

pub const reserve = 2

pub fn Sketch.file(self) -> Text {
  var text = "capacity {@load + reserve}\nreserve {reserve}\ngoal {@km(@goal)}\n"
  text.add("stretch 0 {@climb} 1\nstretch {@climb} {@km(@caches.size)} 1/3\n")
  for zone in @zones { text.add("forbid {@km(zone.from)} {@km(zone.to)}\n") }
  for at, amount in @caches {
    if amount > 0 { text.add("cache {@km(at)} {amount}\n") }
  }

  for at, amount in @kept { text.add("keep {@km(at)} {amount}\n") }
  text
}

// Divides each litre into that many steps, and allows a depot at every step outside the zones.
fn Sketch.world(self, steps: Int, max_loads: Int?) -> World {
  var world = World { load: @load * steps, depths: [], caches: [], goal: 0, max_loads }
  for point in 0..=(@caches.size - 1) * steps {
    if @forbids(point, steps) { continue }
    if point < @goal * steps { world.goal += 1 }
    if point % steps == 0 and @kept.get(point / steps) is some(litres) {
      world.kept[world.depths.size] = litres * steps
    }

    world.depths.push(point)
    world.caches.push(if point % steps == 0 { @caches[point / steps] * steps } else { 0 })
  }

  world
}

// A goal that's in a zone can't be a site on the way to others, since fuel could be left there. So
// the tractor either turns at the goal, or goes on to a site beyond it.
pub fn Sketch.worlds(self, steps: Int, max_loads: Int?) -> List<World> {
  going_on = @world(steps, max_loads)
  if @farthest() > @goal { return [going_on] }
  depths = going_on.depths[..going_on.goal] + [@goal * steps]
  caches = going_on.caches[..going_on.goal] + [@caches[@goal] * steps]
  var turning = World { ..going_on, depths, caches }
  turning.kept.retain((site, _) => site < going_on.goal)
  turning.kept[going_on.goal] = @kept_at(@goal) * steps
  [turning, going_on]
}

// About 60 steps to a load.
pub fn Sketch.usual_steps(self) -> Int { 60 / @load }

const no_end_of_fuel = 1 << 60

// Whether the forward model finds a way to the goal and home. The budget is in steps.
pub fn Sketch.has_a_way(self, steps: Int, max_loads: Int?, budget: Int = no_end_of_fuel) -> Bool {
  @worlds(steps, max_loads).any(world => forward.can_be_done(world, budget))
}
