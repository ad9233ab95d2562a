// These tests run the real main on a simulated machine.
import server/scenarios { CommandResult, run_command }

const one_stretch = "capacity 100\ngoal 60\nstretch 0 100 1\n"
const two_stretches = "capacity 130\nreserve 10\ngoal 170\nstretch 0 50 0.6\nstretch 50 170 0.55\n"

fn with_tool(scene: fn()) {
  scenarios.run(main, autostart: false, files: [("route", two_stretches)], scene)
}

fn refusal(exit_code: u8, message: Str) -> CommandResult {
  CommandResult { exit_code, stderr: "depots: {message}\n" }
}

test "prints the depots, the trips and the fuel" with scenarios {
  with_tool(() => {
    expect run_command("route").stdout == """
      To km 170 and home takes 286 L from the base, in 9 trips.
      Figures with ~ are rounded, and can leave the tractor a little short. --exact gives the true ones.

      Place        km  Shuttles to it  Holds at first  Is brought  Holds at last
      depot 1      10               2               0         216              0
      depot 2  ~60.91               1               0          60              0
      goal        170               0               0           0              0

      First put the reserve of 10 L in the tank.
      Trip  Drive                        Take  Set out with  Burn  Leave  End with
      1-2   base to depot 1 and back      120           130    12    108        10
      3     base to depot 1                36            46     6      0        40
      4     depot 1 to depot 2 and back    90           130    60     60        10
      5     depot 1 to depot 2            120           130    30      0       100
      6     depot 2 to goal                30           130    60      0        70
      7     goal to depot 2                 0            70    60      0        10
      8     depot 2 to depot 1             30            40    30      0        10
      9     depot 1 to base                 6            16     6      0        10

      Fuel                     L
      Drawn from the base    286
      Drawn from caches        0
      Burned                 276
      Remaining in the tank   10

      1 km farther, at the last stretch's burn rate: 3.3 L more from the base, and 9 trips in all.
      10 km farther, at the last stretch's burn rate: 33 L more from the base, and 9 trips in all.

      """
  })
}

test "prints exact fractions if asked, and reads standard input" with scenarios {
  with_tool(() => {
    expect run_command("--exact -", input: two_stretches).stdout.contains("depot 2  670/11")
  })
}

test "says why it printed no plan" with scenarios {
  with_tool(() => {
    expect run_command("nowhere") == refusal(2, `"nowhere": no such file or folder`)
    expect run_command("-", input: "\ngoal") == refusal(2, `line 2: expected "goal KM"`)
    expect run_command("route --max-loads 0").exit_code == 2
    expect run_command("route --max-loads 3").exit_code == 0
    expect run_command("route --max-loads 2")
      == refusal(1, "no plan has at most 2 loads on each leg. --max-loads allows more")
  })
}

test "names a zone that's too wide to cross" with scenarios {
  with_tool(() => {
    expect run_command("-", input: two_stretches + "forbid 10 120") == refusal(
      1,
      "no plan gets across km 10 to 120 and home. Depots are forbidden there, and each way burns "
        + "62.5 L of a load of 120 L",
    )
  })
}

test "shows what's drawn from each cache" with scenarios {
  with_tool(() => {
    printed = run_command("-", input: two_stretches + "cache 70 500").stdout
    expect printed.contains(
      "cache 1   70               0             500           0            349\n"
    )
    expect printed.contains("""
      Drawn from the base     51
      Drawn from caches      151
      Burned                 192
      Remaining in the tank   10

      """)
  })
}

test "says so if the tractor goes past the goal" with scenarios {
  with_tool(() => {
    expect run_command("-", input: "capacity 100\ngoal 40\nstretch 0 50 1\ncache 45 99").stdout
      .starts_with("""
        To km 40 and home takes 45 L from the base, in 2 trips.
        The tractor goes on past the goal, for the fuel in cache 1.
        """)
  })
}

test "prices each extra distance, or says what's in its way" with scenarios {
  with_tool(() => {
    text = "capacity 120\ngoal 60\nstretch 0 200 1\nforbid 20 200"
    expect run_command("- --farther 1/2 --farther 20 --farther 21", input: text).stdout.ends_with(
      "\n0.5 km farther: 2 L more from the base, and 5 trips in all.\n"
        + "20 km farther: 80 L more from the base, and 5 trips in all.\n"
        + "21 km farther: no plan gets across km 20 to 81 and home. Depots are forbidden there, "
        + "and each way burns 61 L of a load of 120 L.\n"
    )

    expect run_command("route --farther=-1").exit_code == 2
  })
}

const ridge: [u8] = embed "../examples/ridge.txt"
const readme: [u8] = embed "../README.md"

test "README.md shows what the example prints" with scenarios {
  with_tool(() => {
    printed = run_command("-", input: ridge.utf8_lossy()).stdout
    indented = printed.lines().map(line => if line.is_empty() { "" } else { "    {line}" })
    expect printed.size > 0 and readme.contains(indented.join("\n"))
  })
}

test "refuses a cache that's given twice" with scenarios {
  with_tool(() => {
    expect run_command("-", input: ridge.utf8_lossy() + "cache 260 300\n")
      == refusal(2, "line 13: a cache at km 260 was already given on line 11")
    expect run_command("-", input: one_stretch + "cache 10.0 0\ncache 20/2 7\n")
      == refusal(2, "line 5: a cache at km 10 was already given on line 4")
  })
}

test "doesn't show a depot among the crevasses" with scenarios {
  with_tool(() => {
    printed = run_command("-", input: one_stretch + "forbid 5 10.124\n").stdout
    expect printed == """
      To km 60 and home takes ~140.25 L from the base, in 5 trips.
      Figures with ~ are rounded, and can leave the tractor a little short. --exact gives the true ones.

      Place        km  Shuttles to it  Holds at first  Is brought  Holds at last
      depot 1  10.124               1               0      ~79.75              0
      goal         60               0               0           0              0

      Trip  Drive                       Take  Set out with    Burn   Leave  End with
      1     base to depot 1 and back     100           100  ~20.25  ~79.75         0
      2     base to depot 1           ~40.25        ~40.25  ~10.12       0    ~30.12
      3     depot 1 to goal           ~69.63        ~99.75  ~49.88       0    ~49.88
      4     goal to depot 1                0        ~49.88  ~49.88       0         0
      5     depot 1 to base           ~10.12        ~10.12  ~10.12       0         0

      Fuel                         L
      Drawn from the base    ~140.25
      Drawn from caches            0
      Burned                 ~140.25
      Remaining in the tank        0

      1 km farther: ~3.75 L more from the base, and 5 trips in all.
      10 km farther: ~39.75 L more from the base, and 5 trips in all.

      """
  })
}

test "warns that rounded figures can leave the tractor short" with scenarios {
  with_tool(() => {
    printed = run_command("-", input: one_stretch + "forbid 5 10.126\n").stdout
    expect printed == """
      To km 60 and home takes ~140.25 L from the base, in 5 trips.
      Figures with ~ are rounded, and can leave the tractor a little short. --exact gives the true ones.

      Place        km  Shuttles to it  Holds at first  Is brought  Holds at last
      depot 1  ~10.13               1               0      ~79.75              0
      goal         60               0               0           0              0

      Trip  Drive                       Take  Set out with    Burn   Leave  End with
      1     base to depot 1 and back     100           100  ~20.25  ~79.75         0
      2     base to depot 1           ~40.25        ~40.25  ~10.13       0    ~30.13
      3     depot 1 to goal           ~69.62        ~99.75  ~49.87       0    ~49.87
      4     goal to depot 1                0        ~49.87  ~49.87       0         0
      5     depot 1 to base           ~10.13        ~10.13  ~10.13       0         0

      Fuel                         L
      Drawn from the base    ~140.25
      Drawn from caches            0
      Burned                 ~140.25
      Remaining in the tank        0

      1 km farther: ~3.75 L more from the base, and 5 trips in all.
      10 km farther: ~39.75 L more from the base, and 5 trips in all.

      """
  })
}

test "an exact plan has no warning, and no long decimals" with scenarios {
  with_tool(() => {
    printed = run_command("- --exact", input: one_stretch + "forbid 5 10.124\n").stdout
    expect printed == """
      To km 60 and home takes 17531/125 L from the base, in 5 trips.

      Place          km  Shuttles to it  Holds at first  Is brought  Holds at last
      depot 1  2531/250               1               0    9969/125              0
      goal           60               0               0           0              0

      Trip  Drive                          Take  Set out with       Burn     Leave   End with
      1     base to depot 1 and back        100           100   2531/125  9969/125          0
      2     base to depot 1            5031/125      5031/125   2531/250         0   7531/250
      3     depot 1 to goal           17407/250     12469/125  12469/250         0  12469/250
      4     goal to depot 1                   0     12469/250  12469/250         0          0
      5     depot 1 to base            2531/250      2531/250   2531/250         0          0

      Fuel                           L
      Drawn from the base    17531/125
      Drawn from caches              0
      Burned                 17531/125
      Remaining in the tank          0

      1 km farther: 469/125 L more from the base, and 5 trips in all.
      10 km farther: 4969/125 L more from the base, and 5 trips in all.

      """
  })
}

test "doesn't warn if only the cost of going farther is rounded" with scenarios {
  with_tool(() => {
    printed = run_command("- --farther 1/3", input: one_stretch + "cache 10 5\ncache 11 5\n").stdout
    expect printed == """
      To km 60 and home takes 120 L from the base, in 9 trips.

      Place    km  Shuttles to it  Holds at first  Is brought  Holds at last
      depot 1   5               1               0          90              0
      cache 1  10               0               5           0              0
      cache 2  11               0               5           0              0
      goal     60               0               0           0              0

      Trip  Drive                     Take  Set out with  Burn  Leave  End with
      1     base to depot 1 and back   100           100    10     90         0
      2     base to depot 1             20            20     5      0        15
      3     depot 1 to cache 1          85           100     5      0        95
      4     cache 1 to cache 2           0            95     1      0        94
      5     cache 2 to goal              4            98    49      0        49
      6     goal to cache 2              0            49    49      0         0
      7     cache 2 to cache 1           1             1     1      0         0
      8     cache 1 to depot 1           5             5     5      0         0
      9     depot 1 to base              5             5     5      0         0

      Fuel                     L
      Drawn from the base    120
      Drawn from caches       10
      Burned                 130
      Remaining in the tank    0

      ~0.33 km farther: ~1.33 L more from the base, and 9 trips in all.

      """
  })
}

test "names the farthest zone that's in the way, with a large cache beyond it" with scenarios {
  with_tool(() => {
    var text = "capacity 150\ngoal 1300\nstretch 0 1300 1\nforbid 100 300\nforbid 400 500\n"
    text.add("cache 1300 110000\n")
    for km in 500..=1200 by 100 { text.add("cache {km} 100\n") }
    expect run_command("-", input: text) == refusal(
      1,
      "no plan gets across km 400 to 500 and home. Depots are forbidden there, and each way burns "
        + "100 L of a load of 150 L",
    )
  })
}

test "a message gives the km as it was written" with scenarios {
  with_tool(() => {
    expect run_command("-", input: "capacity 100\ngoal 60\nstretch 0 10.125 1\nstretch 11 100 1\n")
      == refusal(2, "line 4: no stretch covers km 10.125 to 11")
  })
}
