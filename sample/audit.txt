Estuary Studies (estuary) at Marine
  old: v.1, ser.2:v.1:no.1-4
  new: v.1:no.1-6(1990), v.1:no.9-12(1990), ser.2:v.1:no.1(1995), ser.2:v.1:no.4(1995)
  not on the shelf: v.1:no.7/8(1990); send borrowers to Central
  not on the shelf: ser.2:v.1:no.2(1995); send borrowers to Central
  not on the shelf: ser.2:v.1:no.3(1995); no library holds it

Harbor Bulletin (harbor) at Marine
  old: v.8
  new: v.8:no.1-14(2004)
  not on the shelf: v.8:no.15-24(2004); no library holds it

Old statements that misdirect borrowers: 2 of 3
Issues listed but not on the shelf: 13
Issues on the shelf but not listed: 0
