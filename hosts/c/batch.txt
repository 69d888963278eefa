Year 1                opening  births  deaths  arrivals  departures  closing
Alda Coast actual     1000000   10268   11225      8282        6454  1000871
           recorded   1000000   10268   11216       591         438   999205
Alda Hills actual      400000    3333    5182      3302       12591   388862
           recorded    400000    3333    5206         0         634   397493
Borea      actual     2000000   21777   20019     20446       18678  2003526
           recorded   2000000   21777   20017     16371       14419  2003712
Cirra      actual      600000    5962    7000     11596        5903   604655
           recorded    600000    5962    6998      5118        1397   602685

Alda to Borea: 14543 moves, 753 departures, 11798 arrivals, gap -11045
   -7674  not yet at the longer threshold
   -3224  returned early
     -22  moved on to a third country
     -15  died
    -110  already living there, by one threshold

Alda to Cirra: 0 moves, 0 departures, 11 arrivals, gap -11
     -11  not yet at the longer threshold

Borea to Alda: 7082 moves, 5292 departures, 272 arrivals, gap +5020
   +2487  not yet at the longer threshold
    +148  returned early
      +5  died
   +2378  already living there, by one threshold
      +2  from a third country, by one threshold

Borea to Cirra: 11596 moves, 9127 departures, 5107 arrivals, gap +4020
   +2313  not yet at the longer threshold
    +389  returned early
      +4  died
   +1306  already living there, by one threshold
      +8  from a third country, by one threshold

Cirra to Alda: 0 moves, 4 departures, 0 arrivals, gap +4
      +4  not yet at the longer threshold

Cirra to Borea: 5903 moves, 1393 departures, 4573 arrivals, gap -3180
   -1115  not yet at the longer threshold
   -1768  returned early
      -2  moved on to a third country
      -3  died
    -292  already living there, by one threshold

Year 2                opening  births  deaths  arrivals  departures  closing
Alda Coast actual     1000871   10204   11417      8234        6599  1001293
           recorded    999205   10204   11414      6999        5240   999754
Alda Hills actual      388862    3176    5204      4933       12108   379659
           recorded    397493    3176    5243         0        7422   388004
Borea      actual     2003526   21566   20472     20466       21344  2003742
           recorded   2003712   21566   20472     19646       20524  2003928
Cirra      actual      604655    6052    7114     12603        6185   610011
           recorded    602685    6052    7111      8869        2397   608098

Alda to Borea: 14281 moves, 8879 departures, 13894 arrivals, gap -5015
   +7674  counted by one country before this year
   -7509  not yet at the longer threshold
   -4883  returned early
     -52  moved on to a third country
     -34  died
    -210  already living there, by one threshold
      -1  from a third country, by one threshold

Alda to Cirra: 0 moves, 40 departures, 35 arrivals, gap +5
     +11  counted by one country before this year
     -19  not yet at the longer threshold
     +13  from a third country, by one threshold

Borea to Alda: 8741 moves, 8355 departures, 3249 arrivals, gap +5106
   -2487  counted by one country before this year
   +2464  not yet at the longer threshold
    +226  returned early
      +6  died
   +4893  already living there, by one threshold
      +4  from a third country, by one threshold

Borea to Cirra: 12603 moves, 12169 departures, 8834 arrivals, gap +3335
   -2313  counted by one country before this year
   +2294  not yet at the longer threshold
    +578  returned early
      +8  died
   +2752  already living there, by one threshold
     +16  from a third country, by one threshold

Cirra to Alda: 0 moves, 3 departures, 7 arrivals, gap -4
      -4  counted by one country before this year
      +2  not yet at the longer threshold
      -2  from a third country, by one threshold

Cirra to Borea: 6185 moves, 2394 departures, 5752 arrivals, gap -3358
   +1115  counted by one country before this year
   -1133  not yet at the longer threshold
   -2760  returned early
      -2  moved on to a third country
      -7  died
    -571  already living there, by one threshold

At the end          actual  recorded
Alda Coast 0-19     209758    209557
Alda Coast 20-44    325877    325033
Alda Coast 45-64    267204    266817
Alda Coast 65+      198454    198347
Alda Hills 0-19      76662     77603
Alda Hills 20-44     99310    104302
Alda Hills 45-64    111572    113490
Alda Hills 65+       92115     92609
Borea      0-19     448139    448159
Borea      20-44    687373    687561
Borea      45-64    518804    518797
Borea      65+      349426    349411
Cirra      0-19     130195    129984
Cirra      20-44    195566    194226
Cirra      45-64    159619    159308
Cirra      65+      124631    124580
