journal,library,statement,gaps
estuary,Central,1990-ser.2:v.1:no.2(1995),
estuary,Marine,"v.1:no.1-6(1990), v.1:no.9-12(1990), ser.2:v.1:no.1(1995), ser.2:v.1:no.4(1995)","v.1:no.7/8(1990), 1991-1993, ser.2:v.1:no.2-3(1995)"
harbor,Marine,v.8:no.1-14(2004),
