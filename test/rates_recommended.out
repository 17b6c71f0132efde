Schedules that pass at 3 starting flows and 93 part loads: 2 of 8.
The pipe has 158 reaches, with steps of 10.000 ms and wave speeds changed by up to 0.0%.
Each run goes on for 748.800 s after the gates shut.
With the gates held still, every pressure stays within 0.000 m.

    Knee at 20%       Knee at 40%
180 │^^           180 │@█
240 │^^           240 │..
    └┬─               └┬─
     200               200

Rows are the first stage's ticks, and columns are the second stage's.
Passes:  ░▒▓█ from no margin up to the most   @ recommended
Fails:   ^ high pressure   v low pressure   . speed   ? beyond the turbine's curves

Recommended, with a margin of 5.2%:
  wait                             10 ticks  0.200 s
  close from 100% to 40% open in  180 ticks  3.600 s
  close the rest of the way in    200 ticks  4.000 s

   Flow  Opening  Limit            Reached    Allowed  Margin  Where
 3 m³/s    25.7%  high pressure    254.6 m    270.0 m   23.2%  Inlet pipe at 1880 m
                  low pressure      25.0 m      2.0 m   84.1%  Headrace at 756 m
                  speed          638.8 rpm  870.0 rpm   85.6%  rotor
 7 m³/s    62.7%  high pressure    264.0 m    270.0 m    8.7%  Inlet pipe at 1880 m
                  low pressure     412.7 m    392.0 m   75.5%  surge shaft level
                  speed          757.1 rpm  870.0 rpm   41.8%  rotor
10 m³/s    93.1%  high pressure    257.8 m    270.0 m   17.3%  Inlet pipe at 1880 m
                  low pressure     410.7 m    392.0 m   69.7%  surge shaft level
                  speed          855.7 rpm  870.0 rpm    5.2%  rotor

The worst part load for each limit:
     Flow  Opening  Limit            Reached    Allowed  Margin  Where
1.42 m³/s    12.0%  high pressure    265.6 m    270.0 m    6.6%  Inlet pipe at 1880 m
9.99 m³/s    93.0%  low pressure     410.7 m    392.0 m   69.7%  surge shaft level
9.99 m³/s    93.0%  speed          855.3 rpm  870.0 rpm    5.4%  rotor

Pressure extremes over all the starting flows, between the limits [ and ]:
Section       From      To   Lowest  Highest  2.0 m                                270.0 m
Headrace       0 m    84 m   18.9 m   23.1 m  [··█········]
              84 m   180 m   19.0 m   25.8 m  [··██·······]
             180 m   276 m   19.2 m   28.6 m  [··██·······]
             276 m   360 m   19.2 m   30.8 m  [··███······]
             360 m   456 m   19.3 m   33.5 m  [··███······]
             456 m   552 m   19.6 m   35.9 m  [··███······]
             552 m   636 m   19.8 m   37.8 m  [··████·····]
             636 m   732 m   20.5 m   39.4 m  [··████·····]
             732 m   828 m   21.9 m   41.2 m  [··████·····]
             828 m   912 m   22.7 m   42.9 m  [··█████····]
             912 m  1008 m   23.1 m   44.4 m  [··█████····]
            1008 m  1104 m   23.8 m   46.2 m  [···████····]
            1104 m  1200 m   24.6 m   47.6 m  [···████····]
Penstock    1200 m  1284 m   25.5 m   73.7 m  [···█████████······························]
            1284 m  1368 m   45.1 m   99.5 m  [······██████████··························]
            1368 m  1452 m   60.1 m  125.9 m  [········████████████······················]
            1452 m  1536 m   74.9 m  154.8 m  [···········██████████████·················]
            1536 m  1620 m   91.5 m  183.2 m  [·············████████████████·············]
            1620 m  1704 m  106.4 m  210.6 m  [················█████████████████·········]
            1704 m  1800 m  121.2 m  243.0 m  [··················█████████████████████···]
Inlet pipe  1800 m  1880 m  138.4 m  265.6 m  [·····················█████████████████████]
The surge shaft's level swings from 410.7 m to 432.2 m. Its floor is at 392.0 m and its top at 445.0 m.
