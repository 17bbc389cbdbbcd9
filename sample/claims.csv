journal,library,issue,due,reason,held_by
estuary,Central,ser.2:v.1:no.3(1995),1995-07,overdue,
estuary,Marine,v.1:no.7/8(1990),1990-08,skipped,Central
estuary,Marine,ser.2:v.1:no.2(1995),1995-04,skipped,Central
estuary,Marine,ser.2:v.1:no.3(1995),1995-07,skipped,
