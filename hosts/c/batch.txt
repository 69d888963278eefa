Year 1                opening  births  deaths  arrivals  departures  closing
Alda Coast actual     1000000   10268   11224      8282        6454  1000872
           recorded   1000000   10268   11221       590         437   999200
Alda Hills actual      400000    3333    5182      3303       12591   388863
           recorded    400000    3333    5201         0         633   397499
Borea      actual     2000000   21777   20018     20447       18680  2003526
           recorded   2000000   21777   20015     16370       14424  2003708
Cirra      actual      600000    5962    7000     11596        5903   604655
           recorded    600000    5962    6997      5124        1394   602695

Alda to Borea: 14544 moves, 752 departures, 11796 arrivals, gap -11044
   -7679  not yet at the longer threshold
   -3225  returned early
     -22  moved on to a third country
     -13  died
    -105  already living there, by one threshold

Alda to Cirra: 0 moves, 0 departures, 9 arrivals, gap -9
      -9  not yet at the longer threshold

Borea to Alda: 7084 moves, 5293 departures, 272 arrivals, gap +5021
   +2494  not yet at the longer threshold
    +143  returned early
      +4  died
   +2379  already living there, by one threshold
      +1  from a third country, by one threshold

Borea to Cirra: 11596 moves, 9131 departures, 5115 arrivals, gap +4016
   +2306  not yet at the longer threshold
    +385  returned early
      +6  died
   +1311  already living there, by one threshold
      +8  from a third country, by one threshold

Cirra to Alda: 0 moves, 2 departures, 0 arrivals, gap +2
      +2  not yet at the longer threshold

Cirra to Borea: 5903 moves, 1392 departures, 4574 arrivals, gap -3182
   -1118  not yet at the longer threshold
   -1767  returned early
      -1  moved on to a third country
      -5  died
    -290  already living there, by one threshold
      -1  from a third country, by one threshold

Year 2                opening  births  deaths  arrivals  departures  closing
Alda Coast actual     1000872   10204   11417      8234        6599  1001294
           recorded    999200   10204   11409      7002        5247   999750
Alda Hills actual      388863    3175    5204      4936       12108   379662
           recorded    397499    3175    5241         0        7416   388017
Borea      actual     2003526   21567   20473     20465       21345  2003740
           recorded   2003708   21567   20475     19652       20525  2003927
Cirra      actual      604655    6052    7114     12602        6185   610010
           recorded    602695    6052    7106      8859        2403   608097

Alda to Borea: 14280 moves, 8889 departures, 13901 arrivals, gap -5012
   +7679  counted by one country before this year
   -7518  not yet at the longer threshold
   -4883  returned early
     -54  moved on to a third country
     -32  died
    -205  already living there, by one threshold
      +1  from a third country, by one threshold

Alda to Cirra: 0 moves, 36 departures, 28 arrivals, gap +8
      +9  counted by one country before this year
     -10  not yet at the longer threshold
      -2  moved on to a third country
     +11  from a third country, by one threshold

Borea to Alda: 8743 moves, 8357 departures, 3261 arrivals, gap +5096
   -2494  counted by one country before this year
   +2460  not yet at the longer threshold
    +221  returned early
     +11  died
   +4896  already living there, by one threshold
      +2  from a third country, by one threshold

Borea to Cirra: 12602 moves, 12168 departures, 8831 arrivals, gap +3337
   -2306  counted by one country before this year
   +2296  not yet at the longer threshold
    +577  returned early
      +9  died
   +2743  already living there, by one threshold
     +18  from a third country, by one threshold

Cirra to Alda: 0 moves, 3 departures, 3 arrivals, gap +0
      -2  counted by one country before this year
      +2  not yet at the longer threshold

Cirra to Borea: 6185 moves, 2400 departures, 5751 arrivals, gap -3351
   +1118  counted by one country before this year
   -1131  not yet at the longer threshold
   -2759  returned early
      -2  moved on to a third country
      -5  died
    -571  already living there, by one threshold
      -1  from a third country, by one threshold

At the end          actual  recorded
Alda Coast 0-19     209750    209553
Alda Coast 20-44    325885    325038
Alda Coast 45-64    267226    266824
Alda Coast 65+      198433    198335
Alda Hills 0-19      76668     77606
Alda Hills 20-44     99300    104302
Alda Hills 45-64    111571    113498
Alda Hills 65+       92123     92611
Borea      0-19     448137    448153
Borea      20-44    687400    687587
Borea      45-64    518774    518772
Borea      65+      349429    349415
Cirra      0-19     130186    129979
Cirra      20-44    195561    194227
Cirra      45-64    159628    159308
Cirra      65+      124635    124583
