import cli
import io
import system
import ./fraction { Fraction }
import ./input
import ./planner
import ./report { Notation }
import ./what_if

// Plans the fuel depots and shuttle trips that get a tractor to a goal and home again.
//
// FILE describes the traverse, in km and litres, with a line for each fact:
//   capacity LITRES       the most that the tractor can carry
//   reserve LITRES        the part of that which it may never use (optional)
//   goal KM               how far it has to get from the base
//   stretch FROM TO RATE  the litres that it burns in each km there (one or more)
//   cache KM LITRES       fuel that's already there (any number)
//   forbid FROM TO        no depots may be laid between those points (any number)
//   keep KM LITRES        at least this much must lie there when it's home (any number)
//   keep goal LITRES      the same at the goal, and it moves with the goal for --farther (optional)
data Options {
  file: cli.FileOrDash,     // the traverse, or - for standard input
  farther: List<Fraction>,  // say what this much farther would cost (1 and 10 by default)
  exact: Bool,              // print exact fractions, and don't round
  max_loads: Loads = 1000,  // give up if more loads than this have to cross one leg
}

Options is cli.Cli {
  file as "FILE", farther as "--farther KM", max_loads as "--max-loads N"
}

type Loads = u32 where it >= 1

fn Options.extra_distances(self) -> List<Fraction> {
  if @farther.is_empty() { [Fraction(1), Fraction(10)] } else { @farther }
}

table Failure | exit_code: u8 {
  no_plan     | 1
  bad_input   | 2
}

fn main() -> u8 {
  options = cli.read<Options>("depots") catch e { return cli.report(e) }
  text = read_text(options.file.path()) catch e { return stop(:bad_input, "{e}") }
  traverse = input.parse(text) catch mistake { return stop(:bad_input, mistake.message()) }
  notation: Notation = if options.exact { :exact } else { :rounded }
  max_loads = options.max_loads
  plan = planner.best_plan(traverse, max_loads) catch obstacle {
    is_for_keeping = what_if.is_keeping_to_blame(traverse, max_loads)
    return stop(:no_plan, report.no_plan(traverse, obstacle, is_for_keeping, max_loads, notation))
  }

  Console.print(report.describe(traverse, plan, notation))
  if traverse.keeps_fuel() {
    cost = what_if.cost_of_keeping(traverse, plan, max_loads)
    Console.print(report.keeping_fuel(cost, notation))
  }

  for extra_km in options.extra_distances() {
    farther = what_if.going_farther(traverse, plan, extra_km, max_loads)
    Console.print(report.going_farther(traverse, extra_km, farther, max_loads, notation))
  }

  0
}

// Bytes that aren't UTF-8 do no harm in a comment, and anywhere else the parser refuses them.
fn read_text(path: Path?) -> Text { io.reader_or_stdin(path).read_all().utf8_lossy() }

fn stop(failure: Failure, message: Str) -> u8 {
  io.report(failure.exit_code, "depots: {system.unquoted_line(message)}")
}
