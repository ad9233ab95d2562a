// A shortcut for the walk. Each load that's hauled home takes time to work out, and a large cache
// holds far more than is needed. So we allow just a few loads, and start again with more if those
// run short.
//
// That can't change the answer. Spare fuel only affects the legs where it runs short: before a
// stop, or of what the stop lacks. A walk is thrown away if that happens where more loads might
// have helped, so one that's finished has the legs that the full limit would give.
import ./legs { Ground, Leg, Obstacle }
import ./problem { Stock }
import ./walk { Outlook, Step }

// Most plans haul fewer loads than this, and take just one walk.
const first_loads = 8

// With this many times the loads in each walk, those that are thrown away add little to the last.
const growth = 4

pub type Ration {
  homeward: Ground,
  is_below_limit: Bool,
  has_held_back: Bool = false,  // Whether less is spare by now than the full limit might leave.
}

pub type RanShort {}

// Returns the legs from the first ration that's enough for `walk`.
pub fn with_ration(
  ground: Ground,
  walk: fn(edit Ration) -> List<Leg> fails Obstacle | RanShort,
) -> List<Leg> {
  var loads = min(first_loads, ground.max_loads)
  loop {
    homeward = Ground { ..ground, max_loads: loads }
    var ration = Ration { homeward, is_below_limit: loads < ground.max_loads }
    return walk(edit ration) catch RanShort(_) {
      loads = min(growth * loads, ground.max_loads)
      continue
    }
  }
}

// Stands in for `Outlook.step_back`. Fails with `RanShort` if the legs might differ from its.
pub fn Ration.step_back(edit self, outlook: Outlook, stop: Stock, outward: Ground) -> Step {
  haul = outlook.haul_to(stop, @homeward)
  if @is_below_limit and outlook.spare.is_above(@homeward.most_moved()) { @has_held_back = true }

  // What was held back couldn't have got across this zone anyway.
  if haul.is_choked { @has_held_back = false }
  if @has_held_back and haul.balance.is_below(stop.lack()) { fail RanShort {} }
  outlook.step_with_balance(stop, outward, haul.balance)
}
