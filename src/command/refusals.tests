// A mistake in the file, and a traverse that has no plan.
import server/scenarios { run_command }
import /src/main { one_stretch, refusal, ridge, two_stretches, with_tool }

test "says why it printed no plan" with scenarios {
  with_tool(() => {
    expect run_command("nowhere") == refusal(2, `"nowhere": no such file or folder`)
    expect run_command("-", input: "\ngoal") == refusal(2, `line 2: expected "goal KM"`)
    expect run_command("route --max-loads 0").exit_code == 2
    expect run_command("route --max-loads 3").exit_code == 0
    expect run_command("route --max-loads 2")
      == refusal(1, "no plan has at most 2 loads on each leg. --max-loads allows more")
  })
}

test "a message gives the km as it was written" with scenarios {
  with_tool(() => {
    expect run_command("-", input: "capacity 100\ngoal 60\nstretch 0 10.125 1\nstretch 11 100 1\n")
      == refusal(2, "line 4: no stretch covers km 10.125 to 11")
  })
}

test "refuses a cache that's given twice" with scenarios {
  with_tool(() => {
    expect run_command("-", input: ridge.utf8_lossy() + "cache 260 300\n")
      == refusal(2, "line 13: a cache at km 260 was already given on line 11")
    expect run_command("-", input: one_stretch + "cache 10.0 0\ncache 20/2 7\n")
      == refusal(2, "line 5: a cache at km 10 was already given on line 4")
  })
}

test "refuses fuel that's kept in a zone, or by two lines" with scenarios {
  with_tool(() => {
    text = "capacity 100\ngoal 40\nstretch 0 200 1\n"
    expect run_command("-", input: text + "forbid 30.125 50\nkeep 40 10\n")
      == refusal(2, "line 5: fuel can't be kept where depots are forbidden, from km 30.125 to 50")
    expect run_command("-", input: text + "keep 10.0 0\ncache 10 5\nkeep 20/2 7\n")
      == refusal(2, "line 6: fuel to keep at km 10 was already given on line 4")
  })
}

test "refuses a second keep at the goal, and the word goal for a cache" with scenarios {
  with_tool(() => {
    text = "capacity 100\ngoal 40\nstretch 0 200 1\nkeep goal 10\n"
    expect run_command("-", input: text + "keep 40.0 7\n")
      == refusal(2, "line 5: fuel to keep at km 40 was already given on line 4")
    expect run_command("-", input: text + "cache goal 7\n")
      == refusal(2, `line 5: "goal" isn't a number such as 12, 1.25 or 4/3`)
  })
}

test "a cache's mistake comes before a keep line's, and those come lowest km first" with scenarios {
  with_tool(() => {
    in_zone = "capacity 100\ngoal 40\nstretch 0 200 1\nkeep 0 5\ncache 15 0\nforbid 10 20\n"
    expect run_command("-", input: in_zone)
      == refusal(2, "line 5: the cache is where depots are forbidden, from km 10 to 20")
    at_base = "capacity 100\rgoal 40 # the camp\rstretch 0 200 1\r\nkeep 201 1\nkeep 0 5\n"
    expect run_command("-", input: at_base) == refusal(2, "line 5: fuel can't be kept at the base")
  })
}

test "names a zone that's too wide to cross" with scenarios {
  with_tool(() => {
    expect run_command("-", input: two_stretches + "forbid 10 120") == refusal(
      1,
      "no plan gets across km 10 to 120 and home. Depots are forbidden there, and each way burns "
        + "62.5 L of a load of 120 L",
    )
  })
}

test "names the farthest zone that's in the way, with a large cache beyond it" with scenarios {
  with_tool(() => {
    var text = "capacity 150\ngoal 1300\nstretch 0 1300 1\nforbid 100 300\nforbid 400 500\n"
    text.add("cache 1300 110000\n")
    for km in 500..=1200 by 100 { text.add("cache {km} 100\n") }
    expect run_command("-", input: text) == refusal(
      1,
      "no plan gets across km 400 to 500 and home. Depots are forbidden there, and each way burns "
        + "100 L of a load of 150 L",
    )
  })
}

test "a goal that's far out of reach is refused in the usual words" with scenarios {
  with_tool(() => {
    text = "capacity 100\nreserve 10\nstretch 0 9000 0.35\n"
    expect run_command("- --max-loads 30000", input: text + "goal 3000")
      == refusal(1, "no plan has at most 30000 loads on each leg. --max-loads allows more")
    run = run_command("- --farther 2000 --max-loads 30000", input: text + "goal 200")
    expect run.exit_code == 0 and run.stdout == """
      To km 200 and home takes 205 L from the base, in 9 trips.
      Figures with ~ are rounded, and can leave the tractor a little short. --exact gives the true ones.

      Place        km  Shuttles to it  Holds at first  Is brought  Holds at last
      depot 1   ~7.14               2               0         170              0
      depot 2  ~71.43               1               0          45              0
      goal        200               0               0           0              0

      First put the reserve of 10 L in the tank.
      Trip  Drive                        Take  Set out with  Burn  Leave  End with
      1-2   base to depot 1 and back       90           100     5     85        10
      3     base to depot 1                15            25   2.5      0      22.5
      4     depot 1 to depot 2 and back  77.5           100    45     45        10
      5     depot 1 to depot 2             90           100  22.5      0      77.5
      6     depot 2 to goal              22.5           100    45      0        55
      7     goal to depot 2                 0            55    45      0        10
      8     depot 2 to depot 1           22.5          32.5  22.5      0        10
      9     depot 1 to base               2.5          12.5   2.5      0        10

      Fuel                     L
      Drawn from the base    205
      Drawn from caches        0
      Burned                 195
      Remaining in the tank   10

      2000 km farther: no plan has at most 30000 loads on each leg. --max-loads allows more.

      """
  })
}

test "says so if there's a plan without the keep lines, at the same limit" with scenarios {
  with_tool(() => {
    text = "capacity 100\nreserve 0\ngoal 70\nstretch 0 200 1\ncache 70 60\nforbid 10 70\n"
    expect run_command("-", input: text + "keep 70 41\n") == refusal(
      1,
      "no plan gets across km 10 to 70 and home. Depots are forbidden there, and each way burns "
        + "60 L of a load of 100 L. There is a plan without the keep lines",
    )

    keeping = two_stretches + "keep 170 100"
    limit = "loads on each leg. --max-loads allows more"
    expect run_command("- --max-loads 2", input: keeping)
      == refusal(1, "no plan has at most 2 {limit}")
    expect run_command("- --max-loads 3", input: keeping)
      == refusal(1, "no plan has at most 3 {limit}. There is a plan without the keep lines")
  })
}

test "keep goal is one of the keep lines that there's a plan without" with scenarios {
  with_tool(() => {
    text = "capacity 120\ngoal 110\nstretch 0 200 1\nkeep goal 1\n"
    expect run_command("- --max-loads 3", input: text) == refusal(
      1,
      "no plan has at most 3 loads on each leg. --max-loads allows more. "
        + "There is a plan without the keep lines",
    )
  })
}
