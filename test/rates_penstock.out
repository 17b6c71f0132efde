Schedules that pass at 2 starting flows and 72 part loads: 5 of 18.
The pipe has 37 reaches, with steps of 13.333 ms and wave speeds changed by up to 0.0%.
Each run goes on for 198.000 s after the gates shut.
With the gates held still, every pressure stays within 0.000 m.

   Knee at 25%      Knee at 45%
13 │^^^          13 │^^@
17 │^^^          17 │^^▒
21 │▒██          21 │^^.
   └┬──             └┬──
    9                9

Rows are the first stage's ticks, and columns are the second stage's.
Passes:  ░▒▓█ from no margin up to the most   @ recommended
Fails:   ^ high pressure   v low pressure   . speed   ? beyond the turbine's curves

Recommended, with a margin of 10.5%:
  wait                              1 tick  0.200 s
  close from 100% to 45% open in  13 ticks  2.600 s
  close the rest of the way in    19 ticks  3.800 s

  Flow  Opening  Limit            Reached    Allowed  Margin  Where
8 m³/s    72.3%  high pressure    265.0 m    280.0 m   19.3%  Inlet pipe at 576 m
                 low pressure      67.0 m      0.0 m   83.8%  Penstock at 176 m
                 speed          769.9 rpm  790.0 rpm   10.5%  rotor
5 m³/s    43.7%  high pressure    244.8 m    280.0 m   45.8%  Inlet pipe at 576 m
                 low pressure      71.9 m      0.0 m   83.9%  Penstock at 192 m
                 speed          689.6 rpm  790.0 rpm   52.8%  rotor

The worst part load for each limit:
     Flow  Opening  Limit            Reached    Allowed  Margin  Where
7.36 m³/s    66.0%  high pressure    266.8 m    280.0 m   17.0%  Inlet pipe at 576 m
1.42 m³/s    12.0%  low pressure      37.1 m      0.0 m   63.5%  Penstock at 112 m
7.97 m³/s    72.0%  speed          769.1 rpm  790.0 rpm   10.9%  rotor

Pressure extremes over all the starting flows, between the limits [ and ]:
Section      From     To   Lowest  Highest  0.0 m                                280.0 m
Penstock      0 m   16 m   20.0 m   29.0 m  [··██······································]
             16 m   48 m   22.0 m   46.5 m  [··█████···································]
             48 m   80 m   26.4 m   63.6 m  [···███████································]
             80 m  112 m   31.2 m   79.5 m  [····████████······························]
            112 m  144 m   37.1 m   94.3 m  [·····█████████····························]
            144 m  176 m   44.6 m  108.7 m  [······███████████·························]
            176 m  208 m   51.5 m  123.0 m  [·······████████████·······················]
            208 m  240 m   59.9 m  136.8 m  [········█████████████·····················]
            240 m  272 m   67.5 m  150.4 m  [·········██████████████···················]
            272 m  304 m   75.9 m  163.6 m  [···········██████████████·················]
            304 m  336 m   84.7 m  176.7 m  [············███████████████···············]
            336 m  368 m   93.6 m  189.0 m  [·············████████████████·············]
            368 m  400 m  103.6 m  202.3 m  [···············████████████████···········]
            400 m  432 m  111.8 m  215.1 m  [················█████████████████·········]
            432 m  464 m  121.0 m  228.6 m  [··················█████████████████·······]
            464 m  496 m  129.0 m  242.6 m  [···················██████████████████·····]
Inlet pipe  496 m  509 m  137.3 m  245.9 m  [····················██████████████████····]
            509 m  536 m  139.0 m  254.2 m  [····················███████████████████···]
            536 m  549 m  141.0 m  258.4 m  [·····················███████████████████··]
            549 m  576 m  141.7 m  266.8 m  [·····················████████████████████·]
