// Plans that keep fuel.
import server/scenarios { run_command }
import /src/main { one_stretch, ridge, with_tool }

test "supplies the drill camp, and keeps emergency stock on the ridge" with scenarios {
  with_tool(() => {
    text = ridge.utf8_lossy() + "keep 260 200\nkeep 720 1000\n"
    expect run_command("-", input: text).stdout == """
      To km 720 and home takes ~8700.57 L from the base, in 49 trips.
      Figures with ~ are rounded, and can leave the tractor a little short. --exact gives the true ones.

      Place         km  Shuttles to it  Holds at first  Is brought  Holds at last  To keep
      depot 1   ~35.18               7               0        6912              0        0
      depot 2      110               6               0    ~5163.43              0        0
      depot 3  ~137.29               5               0    ~5063.33              0        0
      depot 4  ~224.72               4               0        3520              0        0
      cache 1      260               3             300        3046            200      200
      depot 5  ~349.72               3               0        2654              0        0
      depot 6  ~487.86               2               0    ~1466.67              0        0
      depot 7  ~684.29               1               0         550              0        0
      goal         720               0               0        1000           1000     1000

      First put the reserve of 100 L in the tank.
      Trip   Drive                           Take  Set out with     Burn     Leave  End with
      1-7    base to depot 1 and back        1100          1200  ~112.57   ~987.43       100
      8      base to depot 1              ~900.57      ~1000.57   ~56.29         0   ~944.29
      9      depot 1 to depot 2 and back  ~255.71          1200  ~239.43   ~860.57       100
      10-14  depot 1 to depot 2 and back     1100          1200  ~239.43   ~860.57       100
      15     depot 1 to depot 2              1100          1200  ~119.71         0  ~1080.29
      16     depot 2 to depot 3 and back  ~119.71          1200   ~87.33  ~1012.67       100
      17-20  depot 2 to depot 3 and back     1100          1200   ~87.33  ~1012.67       100
      21     depot 2 to depot 3               524           624   ~43.67         0   ~580.33
      22     depot 3 to depot 4 and back  ~619.67          1200      220       880       100
      23-25  depot 3 to depot 4 and back     1100          1200      220       880       100
      26     depot 3 to depot 4              1100          1200      110         0      1090
      27     depot 4 to cache 1 and back      110          1200   ~84.67  ~1015.33       100
      28-29  depot 4 to cache 1 and back     1100          1200   ~84.67  ~1015.33       100
      30     depot 4 to cache 1              1100          1200   ~42.33         0  ~1157.67
      31     cache 1 to depot 5 and back   ~42.33          1200  ~215.33   ~884.67       100
      32-33  cache 1 to depot 5 and back     1100          1200  ~215.33   ~884.67       100
      34     cache 1 to depot 5           ~861.33       ~961.33  ~107.67         0   ~853.67
      35     depot 5 to depot 6 and back  ~346.33          1200  ~366.67   ~733.33       100
      36     depot 5 to depot 6 and back     1100          1200  ~366.67   ~733.33       100
      37     depot 5 to depot 6              1100          1200  ~183.33         0  ~1016.67
      38     depot 6 to depot 7 and back  ~183.33          1200      550       550       100
      39     depot 6 to depot 7              1100          1200      275         0       925
      40     depot 7 to goal                  275          1200       50      1000       150
      41     goal to depot 7                    0           150       50         0       100
      42     depot 7 to depot 6               275           375      275         0       100
      43     depot 6 to depot 5           ~183.33       ~283.33  ~183.33         0       100
      44     depot 5 to cache 1           ~107.67       ~207.67  ~107.67         0       100
      45     cache 1 to depot 4            ~42.33       ~142.33   ~42.33         0       100
      46     depot 4 to depot 3               110           210      110         0       100
      47     depot 3 to depot 2            ~43.67       ~143.67   ~43.67         0       100
      48     depot 2 to depot 1           ~119.71       ~219.71  ~119.71         0       100
      49     depot 1 to base               ~56.29       ~156.29   ~56.29         0       100

      Fuel                          L
      Drawn from the base    ~8700.57
      Drawn from caches           100
      Burned                 ~7700.57
      Delivered                  1000
      Remaining in the tank       100

      Keeping fuel: ~5732.57 L more from the base than keeping none.
      1 km farther: 19.2 L more from the base, and 51 trips in all.
      10 km farther: ~433.43 L more from the base, and 53 trips in all.

      """
  })
}

test "keeping 0 litres changes nothing that's printed" with scenarios {
  with_tool(() => {
    expect run_command("-", input: one_stretch + "keep 80 0")
      == run_command("-", input: one_stretch)
  })
}

test "lists a cache that's all kept, but doesn't stop there" with scenarios {
  with_tool(() => {
    text =
      "capacity 100\nreserve 0\ngoal 40\nstretch 0 200 1\ncache 20 50\n" + "keep 20 50\nkeep 30 0\n"
    expect run_command("-", input: text).stdout == """
      To km 40 and home takes 80 L from the base, in 2 trips.

      Place    km  Shuttles to it  Holds at first  Is brought  Holds at last  To keep
      cache 1  20               0              50           0             50       50
      goal     40               0               0           0              0        0

      Trip  Drive         Take  Set out with  Burn  Leave  End with
      1     base to goal    80            80    40      0        40
      2     goal to base     0            40    40      0         0

      Fuel                    L
      Drawn from the base    80
      Drawn from caches       0
      Burned                 80
      Delivered               0
      Remaining in the tank   0

      Keeping fuel: 50 L more from the base than keeping none.
      1 km farther: 2 L more from the base, and 2 trips in all.
      10 km farther: 20 L more from the base, and 2 trips in all.

      """
  })
}

test "goes past the goal to stock a store, by way of a cache that's topped up" with scenarios {
  with_tool(() => {
    text = "capacity 110\nreserve 10\ngoal 20\nstretch 0 200 1\ncache 10 5\nforbid 30 45\n"
      + "keep 10 25\nkeep 30 60\n"
    expect run_command("-", input: text).stdout == """
      To km 20 and home takes 170 L from the base, in 5 trips.
      The tractor goes on past the goal, to stock store 1.

      Place    km  Shuttles to it  Holds at first  Is brought  Holds at last  To keep
      cache 1  10               1               5          80             25       25
      store 1  30               0               0          60             60       60

      First put the reserve of 10 L in the tank.
      Trip  Drive                     Take  Set out with  Burn  Leave  End with
      1     base to cache 1 and back   100           110    20     80        10
      2     base to cache 1             60            70    10      0        60
      3     cache 1 to store 1          50           110    20     60        30
      4     store 1 to cache 1           0            30    20      0        10
      5     cache 1 to base             10            20    10      0        10

      Fuel                     L
      Drawn from the base    170
      Drawn from caches        0
      Burned                  80
      Delivered               80
      Remaining in the tank   10

      Keeping fuel: 125 L more from the base than keeping none.
      1 km farther: 0 L more from the base, and 5 trips in all.
      10 km farther: 0 L more from the base, and 5 trips in all.

      """
  })
}

test "stocks a store on the way home, from a farther cache" with scenarios {
  with_tool(() => {
    text = "capacity 100\nreserve 0\ngoal 60\nstretch 0 200 1\ncache 60 300\nkeep 40 120\n"
    expect run_command("-", input: text).stdout == """
      To km 60 and home takes 60 L from the base, in 8 trips.
      Figures with ~ are rounded, and can leave the tractor a little short. --exact gives the true ones.

      Place        km  Shuttles to it  Holds at first  Is brought  Holds at last  To keep
      store 1      40               1               0         120            120      120
      depot 1  ~53.33               2               0     ~173.33              0        0
      goal         60               0             300           0         ~66.67        0

      Trip  Drive                          Take  Set out with    Burn   Leave  End with
      1     base to store 1                  60            60      40       0        20
      2     store 1 to goal                   0            20      20       0         0
      3-4   goal to depot 1 and back        100           100  ~13.33  ~86.67         0
      5     goal to depot 1              ~33.33        ~33.33   ~6.67       0    ~26.67
      6     depot 1 to store 1 and back  ~73.33           100  ~26.67  ~73.33         0
      7     depot 1 to store 1              100           100  ~13.33  ~46.67        40
      8     store 1 to base                   0            40      40       0         0

      Fuel                         L
      Drawn from the base         60
      Drawn from caches      ~233.33
      Burned                 ~173.33
      Delivered                  120
      Remaining in the tank        0

      Keeping fuel: 0 L more from the base than keeping none.
      1 km farther: 0 L more from the base, and 10 trips in all.
      10 km farther: 0 L more from the base, and 10 trips in all.

      """
  })
}

test "stocks the goal from what a cache beyond it can spare" with scenarios {
  with_tool(() => {
    text = "capacity 100\nreserve 0\ngoal 30\nstretch 0 200 1\ncache 40 200\n"
      + "keep 30 90\nkeep 40 50\n"
    expect run_command("-", input: text).stdout == """
      To km 30 and home takes 40 L from the base, in 5 trips.
      The tractor goes on past the goal, for the fuel in cache 1.

      Place    km  Shuttles to it  Holds at first  Is brought  Holds at last  To keep
      goal     30               1               0          90             90       90
      cache 1  40               0             200           0             50       50

      Trip  Drive                     Take  Set out with  Burn  Leave  End with
      1     base to goal                40            40    30      0        10
      2     goal to cache 1              0            10    10      0         0
      3     cache 1 to goal and back   100           100    20     80         0
      4     cache 1 to goal             50            50    10     10        30
      5     goal to base                 0            30    30      0         0

      Fuel                     L
      Drawn from the base     40
      Drawn from caches      150
      Burned                 100
      Delivered               90
      Remaining in the tank    0

      Keeping fuel: 0 L more from the base than keeping none.
      1 km farther: 0 L more from the base, and 5 trips in all.
      10 km farther: 0 L more from the base, and 5 trips in all.

      """
  })
}
