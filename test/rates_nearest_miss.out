Schedules that pass at 3 starting flows and 93 part loads: 0 of 1.
The pipe has 158 reaches, with steps of 10.000 ms and wave speeds changed by up to 0.0%.
Each run goes on for 748.800 s after the gates shut.
With the gates held still, every pressure stays within 0.000 m.

    Knee at 20%
240 │^
    └┬
     320

Rows are the first stage's ticks, and columns are the second stage's.
Passes:  ░▒▓█ from no margin up to the most   @ recommended
Fails:   ^ high pressure   v low pressure   . speed   ? beyond the turbine's curves

Do not use. The nearest miss, with a margin of -17.3%:
  wait                             10 ticks  0.200 s
  close from 100% to 20% open in  240 ticks  4.800 s
  close the rest of the way in    320 ticks  6.400 s

   Flow  Opening  Limit            Reached    Allowed  Margin  Where
 3 m³/s    25.7%  high pressure    237.7 m    270.0 m   48.6%  Inlet pipe at 1880 m
                  low pressure      27.7 m      2.0 m   86.6%  Headrace at 936 m
                  speed          664.5 rpm  870.0 rpm   76.1%  rotor
 7 m³/s    62.7%  high pressure    264.7 m    270.0 m    7.7%  Inlet pipe at 1880 m
                  low pressure     412.7 m    392.0 m   75.6%  surge shaft level
                  speed          759.4 rpm  870.0 rpm   40.9%  rotor
10 m³/s    93.1%  high pressure    259.1 m    270.0 m   15.4%  Inlet pipe at 1880 m
                  low pressure     410.7 m    392.0 m   69.9%  surge shaft level
                  speed          851.7 rpm  870.0 rpm    6.7%  rotor

The worst part load for each limit:
     Flow  Opening  Limit            Reached    Allowed  Margin  Where
4.60 m³/s    40.0%  high pressure    281.5 m    270.0 m  -17.3%  Inlet pipe at 1880 m
9.99 m³/s    93.0%  low pressure     410.7 m    392.0 m   69.9%  surge shaft level
9.99 m³/s    93.0%  speed          851.3 rpm  870.0 rpm    6.9%  rotor

Pressure extremes over all the starting flows, between the limits [ and ]:
Section       From      To   Lowest  Highest  2.0 m                                281.5 m
Headrace       0 m    84 m   19.1 m   22.6 m  [··█·······]
              84 m   180 m   19.2 m   25.0 m  [··██······]
             180 m   276 m   20.4 m   27.4 m  [··██······]
             276 m   360 m   20.8 m   29.4 m  [··██······]
             360 m   456 m   21.2 m   31.7 m  [··███·····]
             456 m   552 m   21.5 m   33.7 m  [··███·····]
             552 m   636 m   22.0 m   35.6 m  [··███·····]
             636 m   732 m   22.5 m   37.5 m  [··███·····]
             732 m   828 m   22.9 m   39.4 m  [··████····]
             828 m   912 m   23.4 m   41.2 m  [··████····]
             912 m  1008 m   23.8 m   43.2 m  [··████····]
            1008 m  1104 m   24.4 m   45.2 m  [··█████···]
            1104 m  1200 m   25.1 m   47.1 m  [···████···]
Penstock    1200 m  1284 m   25.8 m   70.1 m  [···███████······························]
            1284 m  1368 m   46.9 m  100.7 m  [······█████████·························]
            1368 m  1452 m   68.2 m  131.8 m  [·········███████████····················]
            1452 m  1536 m   88.3 m  162.4 m  [············█████████████···············]
            1536 m  1620 m  106.5 m  192.7 m  [···············██████████████···········]
            1620 m  1704 m  125.0 m  222.7 m  [··················████████████████······]
            1704 m  1800 m  143.8 m  256.5 m  [·····················██████████████████·]
Inlet pipe  1800 m  1880 m  165.5 m  281.5 m  [························████████████████!██
The surge shaft's level swings from 410.7 m to 432.1 m. Its floor is at 392.0 m and its top at 445.0 m.
