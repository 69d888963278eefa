Year 1                opening  births  deaths  arrivals  departures  closing
Alda Coast actual     1000000   10268   11224      8282        6454  1000872
           recorded   1000000   10268   11221       598         437   999208
Alda Hills actual      400000    3333    5182      3298       12591   388858
           recorded    400000    3333    5200         0         637   397496
Borea      actual     2000000   21777   20018     20446       18675  2003530
           recorded   2000000   21777   20017     16367       14413  2003714
Cirra      actual      600000    5961    7000     11597        5903   604655
           recorded    600000    5961    6995      5120        1391   602695

Alda to Borea: 14543 moves, 750 departures, 11792 arrivals, gap -11042
   -7676  not yet at the longer threshold
   -3216  returned early
     -22  moved on to a third country
     -17  died
    -111  already living there, by one threshold

Alda to Cirra: 0 moves, 0 departures, 14 arrivals, gap -14
     -14  not yet at the longer threshold

Borea to Alda: 7078 moves, 5285 departures, 274 arrivals, gap +5011
   +2482  not yet at the longer threshold
    +145  returned early
      +7  died
   +2374  already living there, by one threshold
      +3  from a third country, by one threshold

Borea to Cirra: 11597 moves, 9128 departures, 5106 arrivals, gap +4022
   +2306  not yet at the longer threshold
    +386  returned early
      +5  died
   +1315  already living there, by one threshold
     +10  from a third country, by one threshold

Cirra to Borea: 5903 moves, 1391 departures, 4575 arrivals, gap -3184
   -1118  not yet at the longer threshold
   -1771  returned early
      -3  moved on to a third country
      -3  died
    -288  already living there, by one threshold
      -1  from a third country, by one threshold

Year 2                opening  births  deaths  arrivals  departures  closing
Alda Coast actual     1000872   10204   11418      8235        6599  1001294
           recorded    999208   10204   11407      6985        5241   999749
Alda Hills actual      388858    3175    5204      4935       12107   379657
           recorded    397496    3175    5245         0        7430   387996
Borea      actual     2003530   21566   20473     20465       21349  2003739
           recorded   2003714   21566   20475     19647       20521  2003931
Cirra      actual      604655    6053    7115     12605        6185   610013
           recorded    602695    6053    7102      8849        2402   608093

Alda to Borea: 14280 moves, 8893 departures, 13899 arrivals, gap -5006
   +7676  counted by one country before this year
   -7506  not yet at the longer threshold
   -4874  returned early
     -50  moved on to a third country
     -30  died
    -222  already living there, by one threshold

Alda to Cirra: 0 moves, 40 departures, 29 arrivals, gap +11
     +14  counted by one country before this year
     -14  not yet at the longer threshold
     +11  from a third country, by one threshold

Borea to Alda: 8744 moves, 8353 departures, 3241 arrivals, gap +5112
   -2482  counted by one country before this year
   +2463  not yet at the longer threshold
    +233  returned early
      +9  died
   +4886  already living there, by one threshold
      +3  from a third country, by one threshold

Borea to Cirra: 12605 moves, 12168 departures, 8820 arrivals, gap +3348
   -2306  counted by one country before this year
   +2298  not yet at the longer threshold
    +580  returned early
     +10  died
   +2749  already living there, by one threshold
     +17  from a third country, by one threshold

Cirra to Alda: 0 moves, 5 departures, 6 arrivals, gap -1
      -1  from a third country, by one threshold

Cirra to Borea: 6185 moves, 2397 departures, 5748 arrivals, gap -3351
   +1118  counted by one country before this year
   -1130  not yet at the longer threshold
   -2759  returned early
      -3  died
    -577  already living there, by one threshold

At the end          actual  recorded
Alda Coast 0-19     209758    209555
Alda Coast 20-44    325882    325038
Alda Coast 45-64    267200    266808
Alda Coast 65+      198454    198348
Alda Hills 0-19      76667     77610
Alda Hills 20-44     99290    104284
Alda Hills 45-64    111575    113487
Alda Hills 65+       92125     92615
Borea      0-19     448136    448159
Borea      20-44    687402    687587
Borea      45-64    518781    518780
Borea      65+      349420    349405
Cirra      0-19     130189    129977
Cirra      20-44    195555    194217
Cirra      45-64    159643    159319
Cirra      65+      124626    124580
