// Which plan is chosen: the one that draws the least, and then one that burns less.
import server/scenarios { run_command }
import /src/main { ridge, with_tool }

test "shuttles fuel all the way home if that saves any at the base" with scenarios {
  with_tool(() => {
    text = "capacity 100\ngoal 90\nstretch 0 200 1\ncache 10 20\ncache 90 500\nkeep 20 60\n"
    expect run_command("-", input: text).stdout == """
      To km 90 and home takes 70 L from the base, in 10 trips.
      Figures with ~ are rounded, and can leave the tractor a little short. --exact gives the true ones.

      Place        km  Shuttles to it  Holds at first  Is brought  Holds at last  To keep
      cache 1      10               0              20           0              0        0
      store 1      20               0               0          60             60       60
      depot 1      40               1               0      ~33.33              0        0
      depot 2  ~73.33               2               0     ~133.33              0        0
      goal         90               0             500           0        ~216.67        0

      Trip  Drive                          Take  Set out with    Burn   Leave  End with
      1     base to cache 1                  70            70      10       0        60
      2     cache 1 to store 1               20            80      10       0        70
      3     store 1 to goal                   0            70      70       0         0
      4-5   goal to depot 2 and back        100           100  ~33.33  ~66.67         0
      6     goal to depot 2              ~83.33        ~83.33  ~16.67       0    ~66.67
      7     depot 2 to depot 1 and back  ~33.33           100  ~66.67  ~33.33         0
      8     depot 2 to depot 1              100           100  ~33.33       0    ~66.67
      9     depot 1 to store 1           ~33.33           100      20      60        20
      10    store 1 to base                   0            20      20       0         0

      Fuel                         L
      Drawn from the base         70
      Drawn from caches      ~303.33
      Burned                 ~313.33
      Delivered                   60
      Remaining in the tank        0

      Keeping fuel: 0 L more from the base than keeping none.
      1 km farther: 0 L more from the base, and 12 trips in all.
      10 km farther: 0 L more from the base, and 12 trips in all.

      """
  })
}

test "shuttles fuel homeward to a store that's nearer the farther cache" with scenarios {
  with_tool(() => {
    text = "capacity 100\ngoal 90\nstretch 0 200 1\ncache 10 500\ncache 90 500\nkeep 80 90\n"
    expect run_command("-", input: text).stdout == """
      To km 90 and home takes 10 L from the base, in 7 trips.

      Place    km  Shuttles to it  Holds at first  Is brought  Holds at last  To keep
      cache 1  10               0             500           0            410        0
      store 1  80               1               0          90             90       90
      goal     90               0             500           0            310        0

      Trip  Drive                     Take  Set out with  Burn  Leave  End with
      1     base to cache 1             10            10    10      0         0
      2     cache 1 to store 1          80            80    70      0        10
      3     store 1 to goal              0            10    10      0         0
      4     goal to store 1 and back   100           100    20     80         0
      5     goal to store 1             90            90    10     10        70
      6     store 1 to cache 1           0            70    70      0         0
      7     cache 1 to base             10            10    10      0         0

      Fuel                     L
      Drawn from the base     10
      Drawn from caches      280
      Burned                 200
      Delivered               90
      Remaining in the tank    0

      Keeping fuel: 0 L more from the base than keeping none.
      1 km farther: 0 L more from the base, and 9 trips in all.
      10 km farther: 0 L more from the base, and 9 trips in all.

      """
  })
}

test "fills a store from the cache beside it, and with what one load brings from the goal"
    with scenarios {
  with_tool(() => {
    text = "capacity 100\ngoal 90\nstretch 0 200 1\ncache 10 500\ncache 90 500\nkeep 20 120\n"
    expect run_command("-", input: text).stdout == """
      To km 90 and home takes 10 L from the base, in 7 trips.

      Place    km  Shuttles to it  Holds at first  Is brought  Holds at last  To keep
      cache 1  10               0             500           0            290        0
      store 1  20               1               0         120            120      120
      goal     90               0             500           0            400        0

      Trip  Drive                        Take  Set out with  Burn  Leave  End with
      1     base to cache 1                10            10    10      0         0
      2     cache 1 to store 1 and back   100           100    20     80         0
      3     cache 1 to store 1            100           100    10     20        70
      4     store 1 to goal                 0            70    70      0         0
      5     goal to store 1               100           100    70     20        10
      6     store 1 to cache 1              0            10    10      0         0
      7     cache 1 to base                10            10    10      0         0

      Fuel                     L
      Drawn from the base     10
      Drawn from caches      310
      Burned                 200
      Delivered              120
      Remaining in the tank    0

      Keeping fuel: 0 L more from the base than keeping none.
      1 km farther: 0 L more from the base, and 9 trips in all.
      10 km farther: 0 L more from the base, and 9 trips in all.

      """
  })
}

test "fills a store on the ridge from the cache beside it" with scenarios {
  with_tool(() => {
    text = ridge.utf8_lossy() + "cache 120 30000\ncache 720 30000\nkeep 130 10000\n"
    expect run_command("-", input: text).stdout == """
      To km 720 and home takes 292 L from the base, in 16 trips.

      Place     km  Shuttles to it  Holds at first  Is brought  Holds at last  To keep
      cache 1  120               0           30000           0          19328        0
      store 1  130               9               0       10000          10000    10000
      cache 2  260               0             300           0              0        0
      goal     720               0           30000           0          28900        0

      First put the reserve of 100 L in the tank.
      Trip  Drive                        Take  Set out with  Burn  Leave  End with
      1     base to cache 1               192           292   192      0       100
      2-10  cache 1 to store 1 and back  1100          1200    32   1068       100
      11    cache 1 to store 1            580           680    16     84       580
      12    store 1 to cache 2              0           580   164      0       416
      13    cache 2 to goal               300           716   616      0       100
      14    goal to store 1              1100          1200   780    304       116
      15    store 1 to cache 1              0           116    16      0       100
      16    cache 1 to base               192           292   192      0       100

      Fuel                       L
      Drawn from the base      292
      Drawn from caches      12072
      Burned                  2264
      Delivered              10000
      Remaining in the tank    100

      Keeping fuel: 0 L more from the base than keeping none.
      1 km farther: 0 L more from the base, and 18 trips in all.
      10 km farther: 0 L more from the base, and 18 trips in all.

      """
  })
}

test "lays fuel for the way home, where shuttling it from the goal would burn more" with scenarios {
  with_tool(() => {
    text = "capacity 100\ngoal 130\nstretch 0 200 1\ncache 10 2000\ncache 130 2000\n"
    expect run_command("-", input: text).stdout == """
      To km 130 and home takes 10 L from the base, in 7 trips.

      Place     km  Shuttles to it  Holds at first  Is brought  Holds at last
      cache 1   10               0            2000           0           1810
      depot 1   30               1               0          60              0
      goal     130               0            2000           0           1900

      Trip  Drive                        Take  Set out with  Burn  Leave  End with
      1     base to cache 1                10            10    10      0         0
      2     cache 1 to depot 1 and back   100           100    40     60         0
      3     cache 1 to depot 1             80            80    20      0        60
      4     depot 1 to goal                40           100   100      0         0
      5     goal to depot 1               100           100   100      0         0
      6     depot 1 to cache 1             20            20    20      0         0
      7     cache 1 to base                10            10    10      0         0

      Fuel                     L
      Drawn from the base     10
      Drawn from caches      290
      Burned                 300
      Remaining in the tank    0

      1 km farther: 0 L more from the base, and 9 trips in all.
      10 km farther: 0 L more from the base, and 9 trips in all.

      """
  })
}

test "goes past the goal just to burn less" with scenarios {
  with_tool(() => {
    text = "capacity 100\ngoal 60\nstretch 0 200 1\ncache 10 1000\ncache 70 1000\nkeep 60 80\n"
    expect run_command("-", input: text).stdout == """
      To km 60 and home takes 10 L from the base, in 6 trips.
      The tractor goes on past the goal, for the fuel in cache 2.

      Place    km  Shuttles to it  Holds at first  Is brought  Holds at last  To keep
      cache 1  10               0            1000           0            890        0
      goal     60               0               0          80             80       80
      cache 2  70               0            1000           0            900        0

      Trip  Drive            Take  Set out with  Burn  Leave  End with
      1     base to cache 1    10            10    10      0         0
      2     cache 1 to goal   100           100    50     40        10
      3     goal to cache 2     0            10    10      0         0
      4     cache 2 to goal   100           100    10     40        50
      5     goal to cache 1     0            50    50      0         0
      6     cache 1 to base    10            10    10      0         0

      Fuel                     L
      Drawn from the base     10
      Drawn from caches      210
      Burned                 140
      Delivered               80
      Remaining in the tank    0

      Keeping fuel: 0 L more from the base than keeping none.
      1 km farther: 0 L more from the base, and 6 trips in all.
      10 km farther: 0 L more from the base, and 6 trips in all.

      """
  })
}

test "doesn't go past the goal to burn the same" with scenarios {
  with_tool(() => {
    text =
      "capacity 100\nreserve 0\ngoal 20\nstretch 0 200 1\ncache 10 500\ncache 30 500\nkeep 20 100\n"
    run = run_command("-", input: text)
    expect run.exit_code == 0 and run.stdout == """
      To km 20 and home takes 10 L from the base, in 5 trips.

      Place    km  Shuttles to it  Holds at first  Is brought  Holds at last  To keep
      cache 1  10               0             500           0            350        0
      goal     20               1               0         100            100      100
      cache 2  30               0             500           0            500        0

      Trip  Drive                     Take  Set out with  Burn  Leave  End with
      1     base to cache 1             10            10    10      0         0
      2     cache 1 to goal and back   100           100    20     80         0
      3     cache 1 to goal             40            40    10     20        10
      4     goal to cache 1              0            10    10      0         0
      5     cache 1 to base             10            10    10      0         0

      Fuel                     L
      Drawn from the base     10
      Drawn from caches      150
      Burned                  60
      Delivered              100
      Remaining in the tank    0

      Keeping fuel: 0 L more from the base than keeping none.
      1 km farther: 0 L more from the base, and 6 trips in all.
      10 km farther: 0 L more from the base, and 6 trips in all.

      """
  })
}
