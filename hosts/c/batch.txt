Year 1                opening  births  deaths  arrivals  departures  closing
Alda Coast actual     1000000   10268   11224      8282        6455  1000871
           recorded   1000000   10268   11220       592         440   999200
Alda Hills actual      400000    3333    5182      3300       12591   388860
           recorded    400000    3333    5204         0         633   397496
Borea      actual     2000000   21777   20018     20447       18678  2003528
           recorded   2000000   21777   20016     16368       14419  2003710
Cirra      actual      600000    5961    7000     11598        5903   604656
           recorded    600000    5961    6997      5123        1393   602694

Alda to Borea: 14544 moves, 755 departures, 11794 arrivals, gap -11039
   -7670  not yet at the longer threshold
   -3223  returned early
     -25  moved on to a third country
     -16  died
    -105  already living there, by one threshold

Alda to Cirra: 0 moves, 0 departures, 12 arrivals, gap -12
     -12  not yet at the longer threshold

Borea to Alda: 7080 moves, 5291 departures, 274 arrivals, gap +5017
   +2489  not yet at the longer threshold
    +146  returned early
      +4  died
   +2376  already living there, by one threshold
      +2  from a third country, by one threshold

Borea to Cirra: 11598 moves, 9128 departures, 5111 arrivals, gap +4017
   +2304  not yet at the longer threshold
    +387  returned early
      +5  died
   +1309  already living there, by one threshold
     +12  from a third country, by one threshold

Cirra to Alda: 0 moves, 1 departures, 0 arrivals, gap +1
      +1  not yet at the longer threshold

Cirra to Borea: 5903 moves, 1392 departures, 4574 arrivals, gap -3182
   -1119  not yet at the longer threshold
   -1769  returned early
      -2  moved on to a third country
      -2  died
    -289  already living there, by one threshold
      -1  from a third country, by one threshold

Year 2                opening  births  deaths  arrivals  departures  closing
Alda Coast actual     1000871   10204   11417      8234        6598  1001294
           recorded    999200   10204   11406      6995        5241   999752
Alda Hills actual      388860    3175    5203      4933       12108   379657
           recorded    397496    3175    5253         0        7419   387999
Borea      actual     2003528   21566   20474     20466       21347  2003739
           recorded   2003710   21566   20472     19648       20521  2003931
Cirra      actual      604656    6053    7115     12606        6186   610014
           recorded    602694    6053    7106      8856        2399   608098

Alda to Borea: 14280 moves, 8877 departures, 13896 arrivals, gap -5019
   +7670  counted by one country before this year
   -7509  not yet at the longer threshold
   -4876  returned early
     -45  moved on to a third country
     -38  died
    -221  already living there, by one threshold

Alda to Cirra: 0 moves, 41 departures, 31 arrivals, gap +10
     +12  counted by one country before this year
     -13  not yet at the longer threshold
      -1  moved on to a third country
     +12  from a third country, by one threshold

Borea to Alda: 8741 moves, 8354 departures, 3250 arrivals, gap +5104
   -2489  counted by one country before this year
   +2472  not yet at the longer threshold
    +222  returned early
      +6  died
   +4891  already living there, by one threshold
      +2  from a third country, by one threshold

Borea to Cirra: 12606 moves, 12167 departures, 8825 arrivals, gap +3342
   -2304  counted by one country before this year
   +2293  not yet at the longer threshold
    +572  returned early
      +8  died
   +2759  already living there, by one threshold
     +14  from a third country, by one threshold

Cirra to Alda: 0 moves, 3 departures, 3 arrivals, gap +0
      -1  counted by one country before this year
      +1  not yet at the longer threshold

Cirra to Borea: 6186 moves, 2396 departures, 5752 arrivals, gap -3356
   +1119  counted by one country before this year
   -1132  not yet at the longer threshold
   -2770  returned early
      -2  died
    -570  already living there, by one threshold
      -1  from a third country, by one threshold

At the end          actual  recorded
Alda Coast 0-19     209739    209547
Alda Coast 20-44    325883    325038
Alda Coast 45-64    267228    266825
Alda Coast 65+      198444    198342
Alda Hills 0-19      76667     77606
Alda Hills 20-44     99306    104302
Alda Hills 45-64    111565    113488
Alda Hills 65+       92119     92603
Borea      0-19     448149    448165
Borea      20-44    687382    687571
Borea      45-64    518772    518772
Borea      65+      349436    349423
Cirra      0-19     130186    129975
Cirra      20-44    195569    194229
Cirra      45-64    159633    159319
Cirra      65+      124626    124575
