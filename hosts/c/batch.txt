Year 1                opening  births  deaths  arrivals  departures  closing
Alda Coast actual     1000000   10268   11224      8282        6455  1000871
           recorded   1000000   10268   11222       591         438   999199
Alda Hills actual      400000    3333    5182      3301       12591   388861
           recorded    400000    3333    5200         0         633   397500
Borea      actual     2000000   21777   20019     20447       18679  2003526
           recorded   2000000   21777   20017     16372       14420  2003712
Cirra      actual      600000    5962    7000     11598        5903   604657
           recorded    600000    5962    6999      5121        1397   602687

Alda to Borea: 14544 moves, 751 departures, 11800 arrivals, gap -11049
   -7682  not yet at the longer threshold
   -3222  returned early
     -23  moved on to a third country
     -15  died
    -107  already living there, by one threshold

Alda to Cirra: 0 moves, 0 departures, 9 arrivals, gap -9
      -9  not yet at the longer threshold

Borea to Alda: 7081 moves, 5291 departures, 271 arrivals, gap +5020
   +2490  not yet at the longer threshold
    +148  returned early
      +4  died
   +2377  already living there, by one threshold
      +1  from a third country, by one threshold

Borea to Cirra: 11598 moves, 9129 departures, 5112 arrivals, gap +4017
   +2307  not yet at the longer threshold
    +387  returned early
      +5  died
   +1309  already living there, by one threshold
      +9  from a third country, by one threshold

Cirra to Alda: 0 moves, 1 departures, 0 arrivals, gap +1
      +1  not yet at the longer threshold

Cirra to Borea: 5903 moves, 1396 departures, 4572 arrivals, gap -3176
   -1113  not yet at the longer threshold
   -1768  returned early
      -1  moved on to a third country
      -3  died
    -291  already living there, by one threshold

Year 2                opening  births  deaths  arrivals  departures  closing
Alda Coast actual     1000871   10204   11417      8235        6598  1001295
           recorded    999199   10204   11409      7004        5243   999755
Alda Hills actual      388861    3175    5204      4933       12108   379657
           recorded    397500    3175    5246         0        7434   387995
Borea      actual     2003526   21566   20472     20466       21344  2003742
           recorded   2003712   21566   20471     19647       20524  2003930
Cirra      actual      604657    6053    7114     12602        6186   610012
           recorded    602687    6053    7110      8869        2400   608099

Alda to Borea: 14280 moves, 8896 departures, 13893 arrivals, gap -4997
   +7682  counted by one country before this year
   -7500  not yet at the longer threshold
   -4873  returned early
     -52  moved on to a third country
     -33  died
    -220  already living there, by one threshold
      -1  from a third country, by one threshold

Alda to Cirra: 0 moves, 35 departures, 33 arrivals, gap +2
      +9  counted by one country before this year
     -16  not yet at the longer threshold
      +9  from a third country, by one threshold

Borea to Alda: 8742 moves, 8354 departures, 3255 arrivals, gap +5099
   -2490  counted by one country before this year
   +2469  not yet at the longer threshold
    +225  returned early
      +7  died
   +4881  already living there, by one threshold
      +7  from a third country, by one threshold

Borea to Cirra: 12602 moves, 12170 departures, 8836 arrivals, gap +3334
   -2307  counted by one country before this year
   +2289  not yet at the longer threshold
    +576  returned early
      +8  died
   +2748  already living there, by one threshold
     +20  from a third country, by one threshold

Cirra to Alda: 0 moves, 3 departures, 3 arrivals, gap +0
      -1  counted by one country before this year
      +2  not yet at the longer threshold
      -1  from a third country, by one threshold

Cirra to Borea: 6186 moves, 2397 departures, 5754 arrivals, gap -3357
   +1113  counted by one country before this year
   -1130  not yet at the longer threshold
   -2762  returned early
      -4  moved on to a third country
      -5  died
    -570  already living there, by one threshold
      +1  from a third country, by one threshold

At the end          actual  recorded
Alda Coast 0-19     209748    209549
Alda Coast 20-44    325894    325048
Alda Coast 45-64    267219    266826
Alda Coast 65+      198434    198332
Alda Hills 0-19      76661     77600
Alda Hills 20-44     99306    104295
Alda Hills 45-64    111570    113491
Alda Hills 65+       92120     92609
Borea      0-19     448142    448156
Borea      20-44    687387    687579
Borea      45-64    518771    518765
Borea      65+      349442    349430
Cirra      0-19     130191    129981
Cirra      20-44    195560    194226
Cirra      45-64    159637    159317
Cirra      65+      124624    124575
