// The lines on going farther, where no fuel moves with the goal. camp.tests has the rest.
import server/scenarios { run_command }
import /src/main { with_tool }

test "prices each extra distance, or says what's in its way" with scenarios {
  with_tool(() => {
    text = "capacity 120\ngoal 60\nstretch 0 200 1\nforbid 20 200"
    expect run_command("- --farther 1/2 --farther 20 --farther 21", input: text).stdout.ends_with(
      "\n0.5 km farther: 2 L more from the base, and 5 trips in all.\n"
        + "20 km farther: 80 L more from the base, and 5 trips in all.\n"
        + "21 km farther: no plan gets across km 20 to 81 and home. Depots are forbidden there, "
        + "and each way burns 61 L of a load of 120 L.\n"
    )

    expect run_command("route --farther=-1").exit_code == 2
  })
}

test "a goal in a zone has a price up to half a load from the zone's edge" with scenarios {
  with_tool(() => {
    text = "capacity 120\nreserve 0\ngoal 70\nstretch 0 200 1\nforbid 20 200\n"
    run = run_command("- --farther 10 --farther 11", input: text)
    expect run.exit_code == 0 and run.stdout == """
      To km 70 and home takes 160 L from the base, in 5 trips.

      Place    km  Shuttles to it  Holds at first  Is brought  Holds at last
      depot 1  10               1               0         100              0
      goal     70               0               0           0              0

      Trip  Drive                     Take  Set out with  Burn  Leave  End with
      1     base to depot 1 and back   120           120    20    100         0
      2     base to depot 1             40            40    10      0        30
      3     depot 1 to goal             90           120    60      0        60
      4     goal to depot 1              0            60    60      0         0
      5     depot 1 to base             10            10    10      0         0

      Fuel                     L
      Drawn from the base    160
      Drawn from caches        0
      Burned                 160
      Remaining in the tank    0

      10 km farther: 40 L more from the base, and 5 trips in all.
      11 km farther: no plan gets across km 20 to 81 and home. Depots are forbidden there, and each way burns 61 L of a load of 120 L.

      """
  })
}

test "there's a price as far as the limit on loads reaches, and none beyond it" with scenarios {
  with_tool(() => {
    text = "capacity 120\nreserve 0\ngoal 115\nstretch 0 200 1\n"
    run = run_command("- --max-loads 4 --farther 10 --farther 11", input: text)
    expect run.exit_code == 0 and run.stdout == """
      To km 115 and home takes 400 L from the base, in 14 trips.

      Place     km  Shuttles to it  Holds at first  Is brought  Holds at last
      depot 1    5               3               0         330              0
      depot 2   25               2               0         160              0
      depot 3   55               1               0          60              0
      goal     115               0               0           0              0

      Trip  Drive                        Take  Set out with  Burn  Leave  End with
      1-3   base to depot 1 and back      120           120    10    110         0
      4     base to depot 1                40            40     5      0        35
      5     depot 1 to depot 2 and back    85           120    40     80         0
      6     depot 1 to depot 2 and back   120           120    40     80         0
      7     depot 1 to depot 2            120           120    20      0       100
      8     depot 2 to depot 3 and back    20           120    60     60         0
      9     depot 2 to depot 3            120           120    30      0        90
      10    depot 3 to goal                30           120    60      0        60
      11    goal to depot 3                 0            60    60      0         0
      12    depot 3 to depot 2             30            30    30      0         0
      13    depot 2 to depot 1             20            20    20      0         0
      14    depot 1 to base                 5             5     5      0         0

      Fuel                     L
      Drawn from the base    400
      Drawn from caches        0
      Burned                 400
      Remaining in the tank    0

      10 km farther: 80 L more from the base, and 14 trips in all.
      11 km farther: no plan has at most 4 loads on each leg. --max-loads allows more.

      """
  })
}

test "going farther leaves kept fuel at its km, and never blames the keep lines" with scenarios {
  with_tool(() => {
    text = "capacity 100\ngoal 30\nstretch 0 200 1\nkeep 30 30\n"
    expect run_command("- --max-loads 1", input: text).stdout.ends_with(
      "\n1 km farther: 2 L more from the base, and 4 trips in all.\n"
        + "10 km farther: no plan has at most 1 loads on each leg. --max-loads allows more.\n"
    )
  })
}
