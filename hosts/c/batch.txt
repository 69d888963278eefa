Year 1                opening  births  deaths  arrivals  departures  closing
Alda Coast actual     1000000   10268   11224      8282        6455  1000871
           recorded   1000000   10268   11223       596         444   999197
Alda Hills actual      400000    3333    5182      3302       12591   388862
           recorded    400000    3333    5201         0         636   397496
Borea      actual     2000000   21777   20018     20447       18677  2003529
           recorded   2000000   21777   20016     16369       14416  2003714
Cirra      actual      600000    5961    7000     11595        5903   604653
           recorded    600000    5961    6999      5122        1389   602695

Alda to Borea: 14544 moves, 759 departures, 11792 arrivals, gap -11033
   -7674  not yet at the longer threshold
   -3222  returned early
     -17  moved on to a third country
     -12  died
    -108  already living there, by one threshold

Alda to Cirra: 0 moves, 0 departures, 11 arrivals, gap -11
     -11  not yet at the longer threshold

Borea to Alda: 7082 moves, 5290 departures, 275 arrivals, gap +5015
   +2490  not yet at the longer threshold
    +146  returned early
      +3  died
   +2374  already living there, by one threshold
      +2  from a third country, by one threshold

Borea to Cirra: 11595 moves, 9126 departures, 5111 arrivals, gap +4015
   +2312  not yet at the longer threshold
    +383  returned early
      +4  died
   +1309  already living there, by one threshold
      +7  from a third country, by one threshold

Cirra to Alda: 0 moves, 2 departures, 0 arrivals, gap +2
      +2  not yet at the longer threshold

Cirra to Borea: 5903 moves, 1387 departures, 4577 arrivals, gap -3190
   -1122  not yet at the longer threshold
   -1773  returned early
      -3  moved on to a third country
      -6  died
    -285  already living there, by one threshold
      -1  from a third country, by one threshold

Year 2                opening  births  deaths  arrivals  departures  closing
Alda Coast actual     1000871   10204   11417      8235        6598  1001295
           recorded    999197   10204   11412      6997        5235   999751
Alda Hills actual      388862    3175    5204      4935       12108   379660
           recorded    397496    3175    5245         0        7421   388005
Borea      actual     2003529   21567   20473     20465       21347  2003741
           recorded   2003714   21567   20471     19646       20528  2003928
Cirra      actual      604653    6053    7114     12603        6185   610010
           recorded    602695    6053    7110      8862        2404   608096

Alda to Borea: 14280 moves, 8890 departures, 13899 arrivals, gap -5009
   +7674  counted by one country before this year
   -7505  not yet at the longer threshold
   -4882  returned early
     -53  moved on to a third country
     -33  died
    -211  already living there, by one threshold
      +1  from a third country, by one threshold

Alda to Cirra: 0 moves, 33 departures, 26 arrivals, gap +7
     +11  counted by one country before this year
     -15  not yet at the longer threshold
     +11  from a third country, by one threshold

Borea to Alda: 8744 moves, 8359 departures, 3260 arrivals, gap +5099
   -2490  counted by one country before this year
   +2467  not yet at the longer threshold
    +217  returned early
      +6  died
   +4895  already living there, by one threshold
      +4  from a third country, by one threshold

Borea to Cirra: 12603 moves, 12169 departures, 8836 arrivals, gap +3333
   -2312  counted by one country before this year
   +2295  not yet at the longer threshold
    +576  returned early
      +7  died
   +2753  already living there, by one threshold
     +14  from a third country, by one threshold

Cirra to Alda: 0 moves, 5 departures, 4 arrivals, gap +1
      -2  counted by one country before this year
      +3  not yet at the longer threshold

Cirra to Borea: 6185 moves, 2399 departures, 5747 arrivals, gap -3348
   +1122  counted by one country before this year
   -1129  not yet at the longer threshold
   -2762  returned early
      -3  moved on to a third country
      -6  died
    -569  already living there, by one threshold
      -1  from a third country, by one threshold

At the end          actual  recorded
Alda Coast 0-19     209757    209554
Alda Coast 20-44    325865    325033
Alda Coast 45-64    267240    266835
Alda Coast 65+      198433    198329
Alda Hills 0-19      76660     77604
Alda Hills 20-44     99317    104297
Alda Hills 45-64    111555    113480
Alda Hills 65+       92128     92624
Borea      0-19     448137    448156
Borea      20-44    687387    687572
Borea      45-64    518767    518767
Borea      65+      349450    349433
Cirra      0-19     130189    129983
Cirra      20-44    195568    194223
Cirra      45-64    159636    159323
Cirra      65+      124617    124567
