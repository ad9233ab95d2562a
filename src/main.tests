// These tests run the real main on a simulated machine. This file has the printout as a whole, the
// help and README.md's example. command/ has a file for each other subject.
import server/scenarios { CommandResult, run_command }

pub const one_stretch = "capacity 100\ngoal 60\nstretch 0 100 1\n"

pub const two_stretches =
  "capacity 130\nreserve 10\ngoal 170\nstretch 0 50 0.6\nstretch 50 170 0.55\n"

pub const ridge: [u8] = embed "../examples/ridge.txt"

pub fn with_tool(scene: fn()) {
  scenarios.run(main, autostart: false, files: [("route", two_stretches)], scene)
}

pub fn refusal(exit_code: u8, message: Str) -> CommandResult {
  CommandResult { exit_code, stderr: "depots: {message}\n" }
}

test "prints the depots, the trips and the fuel" with scenarios {
  with_tool(() => {
    expect run_command("route").stdout == """
      To km 170 and home takes 286 L from the base, in 9 trips.
      Figures with ~ are rounded, and can leave the tractor a little short. --exact gives the true ones.

      Place        km  Shuttles to it  Holds at first  Is brought  Holds at last
      depot 1      10               2               0         216              0
      depot 2  ~60.91               1               0          60              0
      goal        170               0               0           0              0

      First put the reserve of 10 L in the tank.
      Trip  Drive                        Take  Set out with  Burn  Leave  End with
      1-2   base to depot 1 and back      120           130    12    108        10
      3     base to depot 1                36            46     6      0        40
      4     depot 1 to depot 2 and back    90           130    60     60        10
      5     depot 1 to depot 2            120           130    30      0       100
      6     depot 2 to goal                30           130    60      0        70
      7     goal to depot 2                 0            70    60      0        10
      8     depot 2 to depot 1             30            40    30      0        10
      9     depot 1 to base                 6            16     6      0        10

      Fuel                     L
      Drawn from the base    286
      Drawn from caches        0
      Burned                 276
      Remaining in the tank   10

      1 km farther, at the last stretch's burn rate: 3.3 L more from the base, and 9 trips in all.
      10 km farther, at the last stretch's burn rate: 33 L more from the base, and 9 trips in all.

      """
  })
}

test "shows what's drawn from each cache" with scenarios {
  with_tool(() => {
    printed = run_command("-", input: two_stretches + "cache 70 500").stdout
    expect printed.contains(
      "cache 1   70               0             500           0            349\n"
    )
    expect printed.contains("""
      Drawn from the base     51
      Drawn from caches      151
      Burned                 192
      Remaining in the tank   10

      """)
  })
}

test "says so if the tractor goes past the goal" with scenarios {
  with_tool(() => {
    expect run_command("-", input: "capacity 100\ngoal 40\nstretch 0 50 1\ncache 45 99").stdout
      .starts_with("""
        To km 40 and home takes 45 L from the base, in 2 trips.
        The tractor goes on past the goal, for the fuel in cache 1.
        """)
  })
}

const readme: [u8] = embed "../README.md"

test "README.md shows what the example prints" with scenarios {
  with_tool(() => {
    printed = run_command("-", input: ridge.utf8_lossy()).stdout
    indented = printed.lines().map(line => if line.is_empty() { "" } else { "    {line}" })
    expect printed.size > 0 and readme.contains(indented.join("\n"))
  })
}

test "the help gives the keep lines" with scenarios {
  with_tool(() => {
    expect run_command("--help").stdout.contains("keep KM LITRES")
    expect run_command("--help").stdout.contains("keep goal LITRES")
  })
}
