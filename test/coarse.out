Schedules that pass at 3 starting flows: 10 of 40.
The pipe has 18 reaches, with steps of 50.000 ms and wave speeds changed by up to 0.0%.
Each run goes on for 42.200 s after the gates shut.
With the gates held still, every pressure stays within 0.000 m.

   Knee at 20%      Knee at 50%
10 │^^^^         10 │^^^^
30 │^^^^         30 │^@▓▒
50 │^███         50 │^▒..
70 │^▓▒▒         70 │^...
90 │^...         90 │^...
   └┬───            └┬───
    10               10

Rows are the first stage's ticks, and columns are the second stage's.
Passes:  ░▒▓█ from no margin up to the most   @ recommended
Fails:   ^ high pressure   v low pressure   . speed   ? beyond the turbine's curves

Recommended, with a margin of 21.0%:
  wait                                      2 ticks  0.200 s
  close to 50% of the starting opening in  30 ticks  3.000 s
  close the rest of the way in             50 ticks  5.000 s

   Flow  Opening  Limit            Reached    Allowed  Margin  Where
 3 m³/s    25.7%  high pressure    224.6 m    270.0 m   68.4%  Inlet pipe at 1060 m
                  low pressure     418.2 m    392.0 m   93.5%  surge shaft level
                  speed          636.2 rpm  800.0 rpm   81.8%  rotor
 7 m³/s    62.6%  high pressure    239.6 m    270.0 m   44.6%  Inlet pipe at 1060 m
                  low pressure     416.5 m    392.0 m   87.9%  surge shaft level
                  speed          700.2 rpm  800.0 rpm   49.9%  rotor
10 m³/s    93.0%  high pressure    255.3 m    270.0 m   21.0%  Inlet pipe at 1060 m
                  low pressure     415.5 m    392.0 m   85.2%  surge shaft level
                  speed          752.3 rpm  800.0 rpm   23.8%  rotor
