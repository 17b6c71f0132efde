Schedules that pass at 3 starting flows: 10 of 40.
The pipe has 18 reaches, with steps of 50.000 ms and wave speeds changed by up to 0.0%.
Each run goes on for 422.000 s after the gates shut.
With the gates held still, every pressure stays within 0.000 m.

   Knee at 20%      Knee at 50%
10 │^^^^         10 │^^^^
30 │^^^^         30 │^@▓▒
50 │^███         50 │^▒..
70 │^▓▒▒         70 │^...
90 │^...         90 │^...
   └┬───            └┬───
    10               10

Rows are the first stage's ticks, and columns are the second stage's.
Passes:  ░▒▓█ from no margin up to the most   @ recommended
Fails:   ^ high pressure   v low pressure   . speed   ? beyond the turbine's curves

Recommended, with a margin of 21.0%:
  wait                                      2 ticks  0.200 s
  close to 50% of the starting opening in  30 ticks  3.000 s
  close the rest of the way in             50 ticks  5.000 s

   Flow  Opening  Limit            Reached    Allowed  Margin  Where
 3 m³/s    25.7%  high pressure    224.6 m    270.0 m   68.4%  Inlet pipe at 1060 m
                  low pressure     418.2 m    392.0 m   93.5%  surge shaft level
                  speed          636.2 rpm  800.0 rpm   81.8%  rotor
 7 m³/s    62.6%  high pressure    239.6 m    270.0 m   44.6%  Inlet pipe at 1060 m
                  low pressure     416.5 m    392.0 m   87.9%  surge shaft level
                  speed          700.2 rpm  800.0 rpm   49.9%  rotor
10 m³/s    93.0%  high pressure    255.3 m    270.0 m   21.0%  Inlet pipe at 1060 m
                  low pressure     415.5 m    392.0 m   85.2%  surge shaft level
                  speed          752.3 rpm  800.0 rpm   23.8%  rotor

Pressure extremes over all the starting flows, between the limits [ and ]:
Section       From      To   Lowest  Highest  2.0 m                                270.0 m
Headrace       0 m    60 m   20.0 m   23.9 m  [··██·······]
              60 m   120 m   21.7 m   27.5 m  [··██·······]
             120 m   180 m   23.3 m   31.1 m  [··███······]
             180 m   240 m   25.1 m   34.6 m  [···██······]
             240 m   300 m   26.8 m   38.0 m  [···███·····]
             300 m   360 m   28.6 m   41.4 m  [···███·····]
Penstock     360 m   420 m   30.4 m   60.8 m  [····█████·································]
             420 m   480 m   43.4 m   79.5 m  [······██████······························]
             480 m   540 m   56.3 m   97.5 m  [········███████···························]
             540 m   600 m   69.4 m  115.1 m  [··········████████························]
             600 m   660 m   82.5 m  134.1 m  [············█████████·····················]
             660 m   720 m   95.8 m  153.6 m  [··············██████████··················]
             720 m   780 m  109.5 m  173.0 m  [················███████████···············]
             780 m   840 m  123.6 m  192.3 m  [···················████████████···········]
             840 m   900 m  138.2 m  211.6 m  [·····················█████████████········]
             900 m   960 m  153.1 m  230.9 m  [·······················██████████████·····]
Inlet pipe   960 m  1010 m  168.4 m  243.1 m  [··························█████████████···]
            1010 m  1060 m  172.9 m  255.3 m  [··························███████████████·]
The surge shaft's level swings from 415.5 m to 426.2 m. Its floor is at 392.0 m and its top at 445.0 m.
