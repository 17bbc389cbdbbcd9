// What `statements --years` prints.
import server/scenarios
import ./files { Files, Journal, Period, annual, open_quarterly, rows, statements }

const command = "statements journals held --years"

const half_yearly = Period(1, 6, year: 1990, issues: 2)
const two_volumes_a_year = Period { ..half_yearly, volumes_per_year: 2 }

test "--years shows whole volumes by their years" with scenarios {
  held = rows("Central", [1, 2, 3], "1 2") + rows("Marine", [2], "1 2")
  expect Files([Journal { periods: [half_yearly] }], held).run(command)
    == statements(["tides,Central,1990-1992,", "tides,Marine,1991,"])
}

test "--years leaves an end with issue numbers as it is without the option" with scenarios {
  period = Period { ..Period(1, 7, year: 1990, issues: 4), combined: ["3/4"] }
  held = rows("Central", [1, 2, 5, 7], "1 2 3/4")
    + rows("Central", [6], "1 3/4")
    + rows("Marine", [1, 3], "2 3/4")
    + rows("Marine", [4], "1 2 3/4")
  input = Files([Journal { periods: [period] }], held)
  expect input.run(command) == statements([
    `tides,Central,"1990-1991, 1994-v.6:no.1(1995), v.6:no.3/4(1995)-1996","1992-1993, v.6:no.2(1995)"`,
    `tides,Marine,"v.1:no.2-3/4(1990), v.3:no.2(1992)-1993",1991-v.3:no.1(1992)`,
  ])

  expect input.run("statements journals held") == statements([
    `tides,Central,"v.1(1990)-v.2(1991), v.5(1994)-v.6:no.1(1995), v.6:no.3/4(1995)-v.7(1996)","v.3(1992)-v.4(1993), v.6:no.2(1995)"`,
    `tides,Marine,"v.1:no.2-3/4(1990), v.3:no.2(1992)-v.4(1993)",v.2(1991)-v.3:no.1(1992)`,
  ])
}

test "--years leaves out a whole volume's series, and keeps the breaks in a gap" with scenarios {
  tides = Journal {
    periods: [
      Period(1, 5, year: 1990, issues: 2),
      Period { ..Period(1, 2, year: 2001, issues: 2), series: 2 },
    ],
    never_published: ["v.3"],
  }

  held = rows("Central", [1, 5], "1 2")
    + rows("Central", [1], "1 2", series: "2")
    + rows("Law", [2, 4], "1 2")
    + rows("Marine", [1], "1 2", series: "2")
    + rows("Marine", [2], "1", series: "2")
  expect Files([tides], held).run(command) == statements([
    `tides,Central,"1990, 1994-2001","1991, 1993"`,
    "tides,Law,1991-1993,",
    "tides,Marine,2001-ser.2:v.2:no.1(2002),",
  ])
}

test "a journal may start at any series, and declare one that never appeared" with scenarios {
  tides = Journal {
    periods: [
      annual(series: 1, volumes: 2, year: 1990),
      annual(series: 2, volumes: 2, year: 2000),
      annual(series: 3, volumes: 2, year: 2010),
    ],
  }

  reefs = Journal {
    id: "reefs",
    periods: [
      annual(series: 2, volumes: 2, year: 1990),
      annual(series: 3, volumes: 1, year: 2000),
      annual(series: 4, volumes: 2, year: 2010),
    ],
    never_published: ["ser.3:v.1"],
  }

  held = rows("Central", [1, 2], "1", series: "1")
    + rows("Central", [1, 2], "1", series: "3")
    + rows("Central", [1, 2], "1", series: "2", journal: "reefs")
    + rows("Central", [1, 2], "1", series: "4", journal: "reefs")
  expect Files([tides, reefs], held).run(command)
    == statements([`tides,Central,"1990-1991, 2010-2011",2000-2001`, "reefs,Central,1990-2011,"])
}

test "--years writes a year once, if both ends become that year" with scenarios {
  held = rows("Central", [1, 2, 3, 4, 5, 6], "1 2") + rows("Marine", [3, 4], "1 2")
  expect Files([Journal { periods: [two_volumes_a_year] }], held).run(command)
    == statements(["tides,Central,1990-1992,", "tides,Marine,1991,"])
}

test "--years doesn't show a year that's half held as held, or as missing" with scenarios {
  held = rows("Central", [1, 2, 3, 5, 6], "1 2")
  expect Files([Journal { periods: [two_volumes_a_year] }], held).run(command)
    == statements([`tides,Central,"1990-v.3(1991), 1992",v.4(1991)`])
}

test "--years works with an open period" with scenarios {
  held = rows("Central", [1, 2], "1 2 3 4") + rows("Central", [3], "1 2 3")
  expect Files([Journal { periods: [open_quarterly] }], held).run("{command} --as-of 2026-08")
    == statements(["tides,Central,2024-v.3:no.3(2026),"])
}

test "--years is the same in a month that has yet to plan the rest of a year" with scenarios {
  in_month = "{command} --as-of {each("2000-01", "2022-12", "2023-01", "2040-06")}"
  held = rows("Central", [1], "1 2 3 4")
  one_a_year = Journal { periods: [open_quarterly] }
  expect Files([one_a_year], held).run(in_month) == statements(["tides,Central,2024,"])

  two_a_year = Journal { periods: [Period { ..open_quarterly, volumes_per_year: 2 }] }
  expect Files([two_a_year], held).run(in_month) == statements(["tides,Central,v.1(2024),"])

  // The new series will have a volume for 2026 too.
  overlapping = Journal {
    periods: [Period(1, 1, year: 2026, issues: 4), Period { ..open_quarterly, series: 2 }],
  }

  expect Files([overlapping], held).run(in_month) == statements(["tides,Central,v.1(2026),"])
}

test "--years can shorten just one end of a volume that spans two years" with scenarios {
  tides = Journal { periods: [two_volumes_a_year] }
  reefs = Journal {
    id: "reefs",
    title: "Reefs",
    periods: [
      Period(5, 5, year: 1994, issues: 1),
      Period { ..Period(5, 5, year: 1995, issues: 1), first_number: 2 },
      Period(6, 6, year: 1995, issues: 1),
    ],
  }

  held = rows("Central", [1, 2, 3, 5, 6], "1 2")
    + rows("Marine", [3], "1 2")
    + rows("Central", [5], "1 2", journal: "reefs")
  expect Files([tides, reefs], held).run(command) == statements([
    `tides,Central,"1990-v.3(1991), 1992",v.4(1991)`,
    "tides,Marine,v.3(1991),",
    "reefs,Central,1994-v.5(1995),",
  ])
}
