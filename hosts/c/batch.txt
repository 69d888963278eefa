Year 1                opening  births  deaths  arrivals  departures  closing
Alda Coast actual     1000000   10268   11224      8284        6455  1000873
           recorded   1000000   10268   11227       594         439   999196
Alda Hills actual      400000    3333    5181      3301       12591   388862
           recorded    400000    3333    5202         0         631   397500
Borea      actual     2000000   21777   20020     20447       18682  2003522
           recorded   2000000   21777   20010     16376       14431  2003712
Cirra      actual      600000    5962    7000     11599        5903   604658
           recorded    600000    5962    6994      5120        1396   602692

Alda to Borea: 14544 moves, 751 departures, 11792 arrivals, gap -11041
   -7672  not yet at the longer threshold
   -3223  returned early
     -24  moved on to a third country
     -18  died
    -104  already living there, by one threshold

Alda to Cirra: 0 moves, 0 departures, 11 arrivals, gap -11
     -11  not yet at the longer threshold

Borea to Alda: 7083 moves, 5298 departures, 275 arrivals, gap +5023
   +2491  not yet at the longer threshold
    +141  returned early
      +5  died
   +2384  already living there, by one threshold
      +2  from a third country, by one threshold

Borea to Cirra: 11599 moves, 9133 departures, 5109 arrivals, gap +4024
   +2308  not yet at the longer threshold
    +383  returned early
      +6  died
   +1316  already living there, by one threshold
     +11  from a third country, by one threshold

Cirra to Alda: 0 moves, 1 departures, 0 arrivals, gap +1
      +1  not yet at the longer threshold

Cirra to Borea: 5903 moves, 1395 departures, 4584 arrivals, gap -3189
   -1119  not yet at the longer threshold
   -1776  returned early
      -1  moved on to a third country
    -291  already living there, by one threshold
      -2  from a third country, by one threshold

Year 2                opening  births  deaths  arrivals  departures  closing
Alda Coast actual     1000873   10204   11418      8231        6596  1001294
           recorded    999196   10204   11410      7003        5229   999764
Alda Hills actual      388862    3175    5204      4934       12106   379661
           recorded    397500    3175    5237         0        7443   387995
Borea      actual     2003522   21566   20472     20462       21349  2003729
           recorded   2003712   21566   20472     19638       20521  2003923
Cirra      actual      604658    6052    7114     12610        6186   610020
           recorded    602692    6052    7113      8877        2400   608108

Alda to Borea: 14276 moves, 8885 departures, 13881 arrivals, gap -4996
   +7672  counted by one country before this year
   -7505  not yet at the longer threshold
   -4868  returned early
     -53  moved on to a third country
     -32  died
    -213  already living there, by one threshold
      +3  from a third country, by one threshold

Alda to Cirra: 0 moves, 42 departures, 37 arrivals, gap +5
     +11  counted by one country before this year
     -16  not yet at the longer threshold
     +10  from a third country, by one threshold

Borea to Alda: 8739 moves, 8345 departures, 3255 arrivals, gap +5090
   -2491  counted by one country before this year
   +2460  not yet at the longer threshold
    +219  returned early
     +14  died
   +4882  already living there, by one threshold
      +6  from a third country, by one threshold

Borea to Cirra: 12610 moves, 12176 departures, 8840 arrivals, gap +3336
   -2308  counted by one country before this year
   +2298  not yet at the longer threshold
    +572  returned early
      +7  died
   +2749  already living there, by one threshold
     +18  from a third country, by one threshold

Cirra to Alda: 0 moves, 3 departures, 3 arrivals, gap +0
      -1  counted by one country before this year
      +2  not yet at the longer threshold
      -1  from a third country, by one threshold

Cirra to Borea: 6186 moves, 2397 departures, 5757 arrivals, gap -3360
   +1119  counted by one country before this year
   -1134  not yet at the longer threshold
   -2761  returned early
      -3  moved on to a third country
      -7  died
    -571  already living there, by one threshold
      -3  from a third country, by one threshold

At the end          actual  recorded
Alda Coast 0-19     209752    209554
Alda Coast 20-44    325892    325060
Alda Coast 45-64    267206    266812
Alda Coast 65+      198444    198338
Alda Hills 0-19      76665     77605
Alda Hills 20-44     99307    104290
Alda Hills 45-64    111561    113483
Alda Hills 65+       92128     92617
Borea      0-19     448128    448144
Borea      20-44    687374    687563
Borea      45-64    518803    518802
Borea      65+      349424    349414
Cirra      0-19     130196    129985
Cirra      20-44    195573    194239
Cirra      45-64    159630    159314
Cirra      65+      124621    124570
