library,journal,from,to
Central,estuary,1990-01,
Marine,estuary,1990-01,1990-12
Marine,estuary,1995-01,
