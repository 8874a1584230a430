Mill Road
=========
Car equivalents: car 1.00, truck 2.30 (heavy), bicycle 0.20.

Peak hour of each site
======================
DIFFERENT DAYS: this table combines counts from 2026-09-15, 2026-09-17.
GAPS: a busier hour may have been missed at elm. See "What was counted".
Site  Hour                    Vehicles  Car equiv.  Heavy   PHF  Busiest part
oak   2026-09-15 07:30-08:30      1701     1761.30   4.6%  0.89  07:45-08:00
elm   2026-09-15 07:30-08:30      1285     1345.90   6.0%  0.86  07:45-08:00
quay  2026-09-17 07:45-08:45      1305     1317.90   3.4%  0.95  08:00-08:15

Peak hour of the corridor
=========================
DIFFERENT DAYS: this table combines counts from 2026-09-15, 2026-09-17.
GAPS: a busier hour may have been missed at elm. See "What was counted".
Site          Hour                    Vehicles  Car equiv.  Heavy   PHF  Busiest part
oak           2026-09-15 07:30-08:30      1701     1761.30   4.6%  0.89  07:45-08:00
elm           2026-09-15 07:30-08:30      1285     1345.90   6.0%  0.86  07:45-08:00
quay          2026-09-17 07:30-08:30      1274     1289.80   3.6%  0.93  08:00-08:15
Sum of sites  mixed days 07:30-08:30      4260     4397.00   4.7%  0.90  07:45-08:00

Mismatches between neighbors
============================
Vehicles in the corridor's peak hour: 1 of 4 differ by more than 5.0% of the larger count.
DIFFERENT DAYS: this table combines counts from 2026-09-15, 2026-09-17.
From         To           Sent  Received  Difference  Share  Verdict   Counted
oak (east)   elm (west)    708       692         -16   2.3%  ok        2026-09-15
elm (west)   oak (east)    459       466          +7   1.5%  ok        2026-09-15
elm (east)   quay (west)   702       595        -107  15.2%  MISMATCH  2026-09-15 vs 2026-09-17
quay (west)  elm (east)    438       443          +5   1.1%  ok        2026-09-17 vs 2026-09-15

Turns at oak: Mill Road & Oak Avenue
====================================
The corridor's peak hour, 2026-09-15 07:30-08:30.

                      Oak Avenue
                    in 282  out 251
                │  47     175    60   │
                │   ←      ↓      →   │
────────────────┘                     └────────────────
Mill Road    56 ↑                     ↑ 52    Mill Road
in 702      582 →    1701 vehicles    ← 414      in 466
out 503      64 ↓                               out 708
────────────────┐                     ┌────────────────
                │   ←      ↑      →   │
                │  42     143    66   │
                    in 251  out 239
                      Oak Avenue

Measure      Leg     Left  Straight  Right  Entering  Leaving
Vehicles     north     60       175     47       282      251
Vehicles     east       -       414     52       466      708
Vehicles     south     42       143     66       251      239
Vehicles     west      56       582     64       702      503
Vehicles     all                                1701     1701
Car equiv.   north  59.70    183.20  52.20    295.10   256.80
Car equiv.   east       -    437.50  53.00    490.50   719.70
Car equiv.   south  44.80    146.00  67.00    257.80   250.30
Car equiv.   west   57.80    593.00  67.10    717.90   534.50
Car equiv.   all                             1761.30  1761.30
Heavy share  north   1.7%      5.7%   8.5%      5.3%     4.0%
Heavy share  east       -      5.6%   3.8%      5.4%     3.5%
Heavy share  south   9.5%      4.2%   3.0%      4.8%     5.4%
Heavy share  west    3.6%      3.8%   4.7%      3.8%     6.2%
Heavy share  all                                4.6%     4.6%

Turns at elm: Mill Road & Elm Street
====================================
The corridor's peak hour, 2026-09-15 07:30-08:30.

───────────────────────────────────────────────────────
Mill Road                                     Mill Road
in 692      617 →    1285 vehicles    ← 394      in 443
out 459      75 ↓                     ↓ 49      out 702
────────────────┐                     ┌────────────────
                │   ←             →   │
                │  65            85   │
                    in 150  out 124
                      Elm Street

Measure      Leg     Left  Straight  Right  Entering  Leaving
Vehicles     east      49       394      -       443      702
Vehicles     south     65         -     85       150      124
Vehicles     west       -       617     75       692      459
Vehicles     all                                1285     1285
Car equiv.   east   52.60    416.40      -    469.00   733.90
Car equiv.   south  65.70         -  93.50    159.20   129.90
Car equiv.   west       -    640.40  77.30    717.70   482.10
Car equiv.   all                             1345.90  1345.90
Heavy share  east    8.2%      6.1%      -      6.3%     6.1%
Heavy share  south   4.6%         -  10.6%      8.0%     5.6%
Heavy share  west       -      5.5%   4.0%      5.3%     5.9%
Heavy share  all                                6.0%     6.0%

Turns at quay: Mill Road & Quay Lane
====================================
The corridor's peak hour, 2026-09-17 07:30-08:30.

                       Quay Lane
                     in 263  out 0
                │  60     128    75   │
                │   ←      ↓      →   │
────────────────┘                     └────────────────
Mill Road                                     Mill Road
in 595      536 →    1274 vehicles    ← 378      in 416
out 438      59 ↓                     ↓ 38      out 611
────────────────┐                     ┌────────────────
                │                     │
                │                     │
                     in 0  out 225
                       Quay Lane

Measure      Leg     Left  Straight  Right  Entering  Leaving
Vehicles     north     75       128     60       263        0
Vehicles     east      38       378      -       416      611
Vehicles     south      -         -      -         0      225
Vehicles     west       -       536     59       595      438
Vehicles     all                                1274     1274
Car equiv.   north  74.70    133.60  63.10    271.40     0.00
Car equiv.   east   41.10    378.10      -    419.20   613.40
Car equiv.   south      -         -      -      0.00   235.20
Car equiv.   west       -    538.70  60.50    599.20   441.20
Car equiv.   all                             1289.80  1289.80
Heavy share  north   1.3%      6.3%   5.0%      4.6%        -
Heavy share  east    7.9%      3.4%      -      3.8%     2.6%
Heavy share  south      -         -      -         -     6.2%
Heavy share  west       -      2.8%   5.1%      3.0%     3.7%
Heavy share  all                                3.6%     3.6%

What was counted
================
Site  Interval  Time                    Status
oak     15 min  2026-09-15 07:00-09:00  fully counted
elm     15 min  2026-09-15 07:00-08:45  fully counted
elm     15 min  2026-09-15 08:45-09:00  left out: lacks left from south
quay    15 min  2026-09-17 07:00-09:00  fully counted
