library,journal,series,volume,number
Central,estuary,,1,1
Central,estuary,,1,2
Central,estuary,,1,3
Central,estuary,,1,4
Central,estuary,,1,5
Central,estuary,,1,6
Central,estuary,,1,7/8
Central,estuary,,1,9
Central,estuary,,1,10
Central,estuary,,1,11
Central,estuary,,1,12
Central,estuary,,2,1
Central,estuary,,2,2
Central,estuary,,2,6
Central,estuary,,2,7/8
Central,estuary,,2,9
Central,estuary,,2,10
Central,estuary,,2,11
Central,estuary,,2,12
Central,estuary,,3,25
Central,estuary,,3,26
Central,estuary,,3,27
Central,estuary,,3,28
Central,estuary,,4,29
Central,estuary,,4,30
Central,estuary,,4,31/32
Central,estuary,2,1,1
Central,estuary,2,1,2
Marine,estuary,,1,1
Marine,estuary,,1,2
Marine,estuary,,1,3
Marine,estuary,,1,4
Marine,estuary,,1,5
Marine,estuary,,1,6
Marine,estuary,,1,9
Marine,estuary,,1,10
Marine,estuary,,1,11
Marine,estuary,,1,12
Marine,estuary,2,1,1
Marine,estuary,2,1,4
Marine,harbor,,8,1
Marine,harbor,,8,2
Marine,harbor,,8,3
Marine,harbor,,8,4
Marine,harbor,,8,5
Marine,harbor,,8,6
Marine,harbor,,8,7
Marine,harbor,,8,8
Marine,harbor,,8,9
Marine,harbor,,8,10
Marine,harbor,,8,11
Marine,harbor,,8,12
Marine,harbor,,8,13
Marine,harbor,,8,14
