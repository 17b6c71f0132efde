Schedules that pass at 1 starting flow and 25 part loads: 2 of 8.
The pipe has 158 reaches, with steps of 10.000 ms and wave speeds changed by up to 0.0%.
Each run goes on for 748.800 s after the gates shut.
With the gates held still, every pressure stays within 0.000 m.

    Knee at 30%        Knee at 100%
100 │^@            100 │^^
200 │^█            200 │^^
    └┬─                └┬─
     110                110

Rows are the first stage's ticks, and columns are the second stage's.
Passes:  ░▒▓█ from no margin up to the most   @ recommended
Fails:   ^ high pressure   v low pressure   . speed   ? beyond the turbine's curves

Recommended, with a margin of 17.9%:
  wait                             10 ticks  0.200 s
  close from 100% to 30% open in  100 ticks  2.000 s
  close the rest of the way in    170 ticks  3.400 s

  Flow  Opening  Limit            Reached    Allowed  Margin  Where
3 m³/s    25.7%  high pressure    247.8 m    270.0 m   33.3%  Inlet pipe at 1880 m
                 low pressure      23.7 m      2.0 m   82.0%  Headrace at 684 m
                 speed          642.1 rpm  870.0 rpm   84.4%  rotor

The worst part load for each limit:
     Flow  Opening  Limit            Reached    Allowed  Margin  Where
1.31 m³/s    11.0%  high pressure    258.2 m    270.0 m   17.9%  Inlet pipe at 1880 m
1.19 m³/s    10.0%  low pressure      20.8 m      2.0 m   74.2%  Headrace at 588 m
2.92 m³/s    25.0%  speed          640.0 rpm  870.0 rpm   85.1%  rotor

Pressure extremes over all the starting flows, between the limits [ and ]:
Section       From      To   Lowest  Highest  2.0 m                                270.0 m
Headrace       0 m    84 m   19.2 m   22.8 m  [··█········]
              84 m   180 m   19.2 m   25.2 m  [··██·······]
             180 m   276 m   19.6 m   27.6 m  [··██·······]
             276 m   360 m   19.6 m   29.7 m  [··██·······]
             360 m   456 m   19.8 m   32.1 m  [··███······]
             456 m   552 m   20.3 m   34.3 m  [··███······]
             552 m   636 m   20.6 m   35.7 m  [··███······]
             636 m   732 m   21.3 m   36.7 m  [··████·····]
             732 m   828 m   22.7 m   37.1 m  [··████·····]
             828 m   912 m   24.7 m   37.5 m  [···███·····]
             912 m  1008 m   26.1 m   37.8 m  [···███·····]
            1008 m  1104 m   28.0 m   38.8 m  [···███·····]
            1104 m  1200 m   29.5 m   39.6 m  [···███·····]
Penstock    1200 m  1284 m   30.9 m   69.0 m  [····███████·······························]
            1284 m  1368 m   46.7 m   97.2 m  [······█████████···························]
            1368 m  1452 m   61.8 m  123.1 m  [·········██████████·······················]
            1452 m  1536 m   77.2 m  151.1 m  [···········█████████████··················]
            1536 m  1620 m   94.4 m  178.8 m  [··············██████████████··············]
            1620 m  1704 m  110.8 m  205.7 m  [················█████████████████·········]
            1704 m  1800 m  126.2 m  236.6 m  [···················███████████████████····]
Inlet pipe  1800 m  1880 m  144.2 m  258.2 m  [······················███████████████████·]
The surge shaft's level swings from 416.3 m to 424.1 m. Its floor is at 392.0 m and its top at 445.0 m.
