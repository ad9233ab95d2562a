// Rounded figures, the warning about them, and --exact.
import server/scenarios { run_command }
import /src/main { one_stretch, two_stretches, with_tool }

test "prints exact fractions if asked, and reads standard input" with scenarios {
  with_tool(() => {
    expect run_command("--exact -", input: two_stretches).stdout.contains("depot 2  670/11")
  })
}

test "an exact plan has no warning, and no long decimals" with scenarios {
  with_tool(() => {
    printed = run_command("- --exact", input: one_stretch + "forbid 5 10.124\n").stdout
    expect printed == """
      To km 60 and home takes 17531/125 L from the base, in 5 trips.

      Place          km  Shuttles to it  Holds at first  Is brought  Holds at last
      depot 1  2531/250               1               0    9969/125              0
      goal           60               0               0           0              0

      Trip  Drive                          Take  Set out with       Burn     Leave   End with
      1     base to depot 1 and back        100           100   2531/125  9969/125          0
      2     base to depot 1            5031/125      5031/125   2531/250         0   7531/250
      3     depot 1 to goal           17407/250     12469/125  12469/250         0  12469/250
      4     goal to depot 1                   0     12469/250  12469/250         0          0
      5     depot 1 to base            2531/250      2531/250   2531/250         0          0

      Fuel                           L
      Drawn from the base    17531/125
      Drawn from caches              0
      Burned                 17531/125
      Remaining in the tank          0

      1 km farther: 469/125 L more from the base, and 5 trips in all.
      10 km farther: 4969/125 L more from the base, and 5 trips in all.

      """
  })
}

test "warns that rounded figures can leave the tractor short" with scenarios {
  with_tool(() => {
    printed = run_command("-", input: one_stretch + "forbid 5 10.126\n").stdout
    expect printed == """
      To km 60 and home takes ~140.25 L from the base, in 5 trips.
      Figures with ~ are rounded, and can leave the tractor a little short. --exact gives the true ones.

      Place        km  Shuttles to it  Holds at first  Is brought  Holds at last
      depot 1  ~10.13               1               0      ~79.75              0
      goal         60               0               0           0              0

      Trip  Drive                       Take  Set out with    Burn   Leave  End with
      1     base to depot 1 and back     100           100  ~20.25  ~79.75         0
      2     base to depot 1           ~40.25        ~40.25  ~10.13       0    ~30.13
      3     depot 1 to goal           ~69.62        ~99.75  ~49.87       0    ~49.87
      4     goal to depot 1                0        ~49.87  ~49.87       0         0
      5     depot 1 to base           ~10.13        ~10.13  ~10.13       0         0

      Fuel                         L
      Drawn from the base    ~140.25
      Drawn from caches            0
      Burned                 ~140.25
      Remaining in the tank        0

      1 km farther: ~3.75 L more from the base, and 5 trips in all.
      10 km farther: ~39.75 L more from the base, and 5 trips in all.

      """
  })
}

test "doesn't warn if only the cost of going farther is rounded" with scenarios {
  with_tool(() => {
    printed = run_command("- --farther 1/3", input: one_stretch + "cache 10 5\ncache 11 5\n").stdout
    expect printed == """
      To km 60 and home takes 120 L from the base, in 9 trips.

      Place    km  Shuttles to it  Holds at first  Is brought  Holds at last
      depot 1   5               1               0          90              0
      cache 1  10               0               5           0              0
      cache 2  11               0               5           0              0
      goal     60               0               0           0              0

      Trip  Drive                     Take  Set out with  Burn  Leave  End with
      1     base to depot 1 and back   100           100    10     90         0
      2     base to depot 1             20            20     5      0        15
      3     depot 1 to cache 1          85           100     5      0        95
      4     cache 1 to cache 2           0            95     1      0        94
      5     cache 2 to goal              4            98    49      0        49
      6     goal to cache 2              0            49    49      0         0
      7     cache 2 to cache 1           1             1     1      0         0
      8     cache 1 to depot 1           5             5     5      0         0
      9     depot 1 to base              5             5     5      0         0

      Fuel                     L
      Drawn from the base    120
      Drawn from caches       10
      Burned                 130
      Remaining in the tank    0

      ~0.33 km farther: ~1.33 L more from the base, and 9 trips in all.

      """
  })
}

test "doesn't show a depot among the crevasses" with scenarios {
  with_tool(() => {
    printed = run_command("-", input: one_stretch + "forbid 5 10.124\n").stdout
    expect printed == """
      To km 60 and home takes ~140.25 L from the base, in 5 trips.
      Figures with ~ are rounded, and can leave the tractor a little short. --exact gives the true ones.

      Place        km  Shuttles to it  Holds at first  Is brought  Holds at last
      depot 1  10.124               1               0      ~79.75              0
      goal         60               0               0           0              0

      Trip  Drive                       Take  Set out with    Burn   Leave  End with
      1     base to depot 1 and back     100           100  ~20.25  ~79.75         0
      2     base to depot 1           ~40.25        ~40.25  ~10.12       0    ~30.12
      3     depot 1 to goal           ~69.63        ~99.75  ~49.88       0    ~49.88
      4     goal to depot 1                0        ~49.88  ~49.88       0         0
      5     depot 1 to base           ~10.12        ~10.12  ~10.12       0         0

      Fuel                         L
      Drawn from the base    ~140.25
      Drawn from caches            0
      Burned                 ~140.25
      Remaining in the tank        0

      1 km farther: ~3.75 L more from the base, and 5 trips in all.
      10 km farther: ~39.75 L more from the base, and 5 trips in all.

      """
  })
}

test "a saving is rounded like any other figure" with scenarios {
  with_tool(() => {
    text = "capacity 100\ngoal 10\nstretch 0 200 1\nkeep goal 1/3\nkeep 11 30\n"
    expect run_command("-", input: text).stdout.contains("\n1 km farther: ~0.33 L less from")
    expect run_command("- --exact", input: text).stdout.contains("\n1 km farther: 1/3 L less from")
  })
}
