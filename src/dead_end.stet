// A walk back that asks only whether there's a way, and keeps no legs. Every point is a depth.
import ./fraction { Fraction }
import ./problem { Stock }
import ./walk { Outlook }
import ./zones { Zone }

// Works back from every turn at once, a `step` to each stop. Returns the part of the route that
// rules out the last of them, or none if one gets to the first stop.
pub fn find_dead_end(
  take turns: List<Fraction>,
  on_the_way: [Stock],
  step: fn(Outlook, Stock) -> Outlook?,
) -> Zone? {
  // There's an outlook for each place to turn that hasn't been ruled out.
  var outlooks = List<Outlook>()
  for stop in reverse on_the_way {
    for turn in turns.split_off(turns.partition_point(turn => turn.is_below(stop.at))) {
      outlooks.push(Outlook { at: turn })
    }

    var next = List<Outlook>()
    for outlook in outlooks {
      if step(outlook, stop) is some(nearer) { keep_if_useful(edit next, nearer) }
    }

    if next.is_empty() and turns.is_empty() { return Zone { from: stop.at, to: outlooks[0].at } }
    outlooks = next
  }

  none
}

// Without this, the work would grow with the square of the number of caches.
fn keep_if_useful(edit outlooks: List<Outlook>, take new: Outlook) {
  if outlooks.any(other => is_as_good(other, new)) { return }
  outlooks.retain(other => not is_as_good(new, other))
  outlooks.push(new)
}

fn is_as_good(outlook: Outlook, other: Outlook) -> Bool {
  not outlook.needed.is_above(other.needed) and not outlook.spare.is_below(other.spare)
}
