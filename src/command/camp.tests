// keep goal, whose fuel moves with the goal on the lines about going farther.
import random
import server/scenarios { CommandResult, run_command }
import /src/input
import /src/main { ridge, with_tool }
import /src/sketch { sketch_that_keeps_fuel }

// All that a run gives, but for the lines on going farther.
fn without_going_farther(run: CommandResult) -> CommandResult {
  lines = run.stdout.lines().filter(line => not line.contains(" km farther"))
  CommandResult { ..run, stdout: lines.join("\n") }
}

test "keep goal prints just what the goal's km would, apart from going farther" with scenarios {
  var rng = random.new(each(0..200))
  drawn = sketch_that_keeps_fuel(edit rng)
  (text, litres) = (drawn.file(), rng.below(3 * drawn.load))
  km = input.parse(text).goal_km
  command = ["- --max-loads 20", "- --max-loads 3 --exact"][rng.below(2)]
  with_tool(() => {
    expect without_going_farther(run_command(command, input: text + "keep goal {litres}"))
      == without_going_farther(run_command(command, input: text + "keep {km} {litres}"))
  })
}

test "keeping 0 litres at the goal changes nothing that's printed" with scenarios {
  with_tool(() => {
    text = "capacity 100\nreserve 0\ngoal 40\nstretch 0 200 1\n" + each("", "forbid 45 55\n")
    expect run_command("-", input: text + "keep goal 0\n") == run_command("-", input: text)
  })
}

test "the camp's fuel moves with the goal on the ridge" with scenarios {
  with_tool(() => {
    moving = run_command("-", input: ridge.utf8_lossy() + "keep goal 2000\n")
    staying = run_command("-", input: ridge.utf8_lossy() + "keep 720 2000\n")
    expect without_going_farther(moving) == without_going_farther(staying)
    expect moving.stdout.starts_with("To km 720 and home takes ~14518.29 L from the base, in 113 ")
    expect moving.stdout.ends_with("""
      Keeping fuel: ~11550.29 L more from the base than keeping none.
      1 km farther: ~32.67 L more from the base, and 113 trips in all.
      10 km farther: ~326.67 L more from the base, and 113 trips in all.

      """)
    expect staying.stdout.contains("\n10 km farther: ~163.")
  })
}

test "the camp moves and a store stays, with the prices in the order asked for" with scenarios {
  with_tool(() => {
    text = "capacity 100\nreserve 0\ngoal 10\nstretch 0 200 1\nforbid 15 20\nforbid 20 25\nkeep goal 20\nkeep 5 7\n"
    run = run_command("- --farther 5 --farther 15 --farther 10", input: text)
    expect run.exit_code == 0 and run.stdout == """
      To km 10 and home takes 47 L from the base, in 4 trips.

      Place    km  Shuttles to it  Holds at first  Is brought  Holds at last  To keep
      store 1   5               0               0          12              7        7
      goal     10               0               0          20             20       20

      Trip  Drive            Take  Set out with  Burn  Leave  End with
      1     base to store 1    47            47     5     12        30
      2     store 1 to goal     0            30     5     20         5
      3     goal to store 1     0             5     5      0         0
      4     store 1 to base     5             5     5      0         0

      Fuel                    L
      Drawn from the base    47
      Drawn from caches       0
      Burned                 20
      Delivered              27
      Remaining in the tank   0

      Keeping fuel: 27 L more from the base than keeping none.
      5 km farther: 10 L more from the base, and 4 trips in all.
      15 km farther: 30 L more from the base, and 4 trips in all.
      10 km farther: fuel can't be kept where depots are forbidden, from km 15 to 25.

      """
  })
}

test "the camp may move past the last stretch" with scenarios {
  with_tool(() => {
    text = "capacity 100\nreserve 0\ngoal 20\nstretch 0 25 1\nkeep goal 50\n"
    expect run_command("- --exact", input: text).stdout == """
      To km 20 and home takes 90 L from the base, in 2 trips.

      Place  km  Shuttles to it  Holds at first  Is brought  Holds at last  To keep
      goal   20               0               0          50             50       50

      Trip  Drive         Take  Set out with  Burn  Leave  End with
      1     base to goal    90            90    20     50        20
      2     goal to base     0            20    20      0         0

      Fuel                    L
      Drawn from the base    90
      Drawn from caches       0
      Burned                 40
      Delivered              50
      Remaining in the tank   0

      Keeping fuel: 50 L more from the base than keeping none.
      1 km farther: 2 L more from the base, and 2 trips in all.
      10 km farther, at the last stretch's burn rate: 30 L more from the base, and 5 trips in all.

      """
  })
}

test "a cache at the farther goal counts toward the camp's fuel" with scenarios {
  with_tool(() => {
    text = "capacity 100\nreserve 0\ngoal 20\nstretch 0 200 1\ncache 30 70\nkeep goal 70\n"
    expect run_command("- --farther 10 --farther 0", input: text).stdout == """
      To km 20 and home takes 60 L from the base, in 4 trips.
      The tractor goes on past the goal, for the fuel in cache 1.

      Place    km  Shuttles to it  Holds at first  Is brought  Holds at last  To keep
      goal     20               0               0          70             70       70
      cache 1  30               0              70           0              0        0

      Trip  Drive            Take  Set out with  Burn  Leave  End with
      1     base to goal       60            60    20     30        10
      2     goal to cache 1     0            10    10      0         0
      3     cache 1 to goal    70            70    10     40        20
      4     goal to base        0            20    20      0         0

      Fuel                    L
      Drawn from the base    60
      Drawn from caches      70
      Burned                 60
      Delivered              70
      Remaining in the tank   0

      Keeping fuel: 30 L more from the base than keeping none.
      10 km farther: 0 L more from the base, and 2 trips in all.
      0 km farther: 0 L more from the base, and 4 trips in all.

      """
  })
}

test "a cache at the old goal may be used once the camp has moved" with scenarios {
  with_tool(() => {
    text = "capacity 100\nreserve 0\ngoal 20\nstretch 0 200 1\ncache 20 40\nkeep goal 40\n"
    expect run_command("-", input: text).stdout == """
      To km 20 and home takes 40 L from the base, in 2 trips.

      Place  km  Shuttles to it  Holds at first  Is brought  Holds at last  To keep
      goal   20               0              40           0             40       40

      Trip  Drive         Take  Set out with  Burn  Leave  End with
      1     base to goal    40            40    20      0        20
      2     goal to base     0            20    20      0         0

      Fuel                    L
      Drawn from the base    40
      Drawn from caches       0
      Burned                 40
      Delivered               0
      Remaining in the tank   0

      Keeping fuel: 20 L more from the base than keeping none.
      1 km farther: 2 L more from the base, and 4 trips in all.
      10 km farther: 20 L more from the base, and 4 trips in all.

      """
  })
}

test "a camp that moves onto a store keeps the larger amount, which can cost less" with scenarios {
  with_tool(() => {
    text =
      "capacity 100\nreserve 0\ngoal 10\nstretch 0 200 1\nkeep goal 20\nkeep 15 30\nkeep 20 5\n"
    expect run_command("- --farther 5 --farther 10", input: text).stdout == """
      To km 10 and home takes 95 L from the base, in 6 trips.
      The tractor goes on past the goal, to stock store 2.

      Place    km  Shuttles to it  Holds at first  Is brought  Holds at last  To keep
      goal     10               0               0          30             20       20
      store 1  15               0               0          35             30       30
      store 2  20               0               0           5              5        5

      Trip  Drive               Take  Set out with  Burn  Leave  End with
      1     base to goal          95            95    10     30        55
      2     goal to store 1        0            55     5     35        15
      3     store 1 to store 2     0            15     5      5         5
      4     store 2 to store 1     0             5     5      0         0
      5     store 1 to goal        5             5     5      0         0
      6     goal to base          10            10    10      0         0

      Fuel                    L
      Drawn from the base    95
      Drawn from caches       0
      Burned                 40
      Delivered              55
      Remaining in the tank   0

      Keeping fuel: 75 L more from the base than keeping none.
      5 km farther: 20 L less from the base, and 4 trips in all.
      10 km farther: 5 L less from the base, and 4 trips in all.

      """
  })
}

test "there's no price for moving the camp into a zone, but there is for its edges" with scenarios {
  with_tool(() => {
    text = "capacity 100\ngoal 10\nstretch 0 22 1\nforbid 15 20\nforbid 20 25\nkeep goal 20\n"
    run = run_command("- --farther 5 --farther 10 --farther 14 --farther 15", input: text)
    refused = "fuel can't be kept where depots are forbidden, from km 15 to 25."
    expect run.exit_code == 0 and run.stdout.ends_with("""
      5 km farther: 10 L more from the base, and 2 trips in all.
      10 km farther: {refused}
      14 km farther, at the last stretch's burn rate: {refused}
      15 km farther, at the last stretch's burn rate: 30 L more from the base, and 2 trips in all.

      """)
  })
}

test "there's no price if the tractor could go farther, but not with the camp's fuel"
    with scenarios {
  with_tool(() => {
    text = "capacity 100\ngoal 30\nstretch 0 200 1\ncache 30 90\nforbid 30 80\nkeep goal 90\n"
    expect run_command("- --farther 50", input: text).stdout.ends_with(
      "\n50 km farther: no plan gets across km 30 to 80 and home. Depots are forbidden there, "
        + "and each way burns 50 L of a load of 100 L.\n"
    )
  })
}
