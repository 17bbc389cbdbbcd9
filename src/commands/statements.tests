// What `statements` prints for good input.
import server/scenarios { CommandResult }
import ./files { Files, Journal, Period, annual, open_quarterly, rows, sample, statements }

const command = "statements journals held"
const sample_statements: Str = embed "../../sample/statements.csv"

test "the sample's statements" with scenarios {
  expect sample.run(command) == CommandResult { stdout: sample_statements }
}

test "a gap doesn't name what never appeared" with scenarios {
  tides = Journal {
    periods: [Period(1, 6, year: 1990, issues: 8)],
    never_published: ["v.2:no.3-5", "v.4"],
  }

  held = rows("Arts", [2], "1 7 8")
    + rows("Law", [1], "1 2 3 4 5 6 7")
    + rows("Law", [6], "2 3 4 5 6 7 8")
    + rows("Zoo", [2], "2 6")
  expect Files([tides], held).run(command) == statements([
    `tides,Arts,"v.2:no.1(1991), v.2:no.7-8(1991)","v.2:no.2(1991), v.2:no.6(1991)"`,
    `tides,Law,"v.1:no.1-7(1990), v.6:no.2-8(1995)","v.1:no.8(1990)-v.3(1992), v.5(1994)-v.6:no.1(1995)"`,
    "tides,Zoo,v.2:no.2-6(1991),",
  ])
}

test "an open period's statements are the same in any month" with scenarios {
  tides = Journal { periods: [open_quarterly] }
  held =
    rows("Central", [1, 2], "1 2 3 4") + rows("Central", [3], "1 2") + rows("Marine", [3, 4], "1")
  month = each("2026-01", "2026-04", "2026-12", "2040-06")
  expect Files([tides], held).run("{command} --as-of {month}") == statements([
    "tides,Central,v.1(2024)-v.3:no.2(2026),",
    `tides,Marine,"v.3:no.1(2026), v.4:no.1(2027)",v.3:no.2-4(2026)`,
  ])
}

test "an entry can name each volume's series, and is read by itself" with scenarios {
  periods: List<Period> = [
    annual(series: 1, volumes: 4, year: 1990),
    annual(series: 2, volumes: 4, year: 2000),
  ]
  tides = Journal { periods, never_published: ["ser.2:v.2, ser.2:v.3"] }
  reefs = Journal { id: "reefs", periods, never_published: ["ser.2:v.2, ser.1:v.2", "v.3"] }
  held = rows("Central", [1, 2, 4], "1", series: "1")
    + rows("Central", [1, 4], "1", series: "2")
    + rows("Central", [1, 4], "1", series: "1", journal: "reefs")
    + rows("Central", [1, 4], "1", series: "2", journal: "reefs")
  expect Files([tides, reefs], held).run(command) == statements([
    `tides,Central,"v.1(1990)-v.2(1991), v.4(1993)-ser.2:v.4(2003)",v.3(1992)`,
    `reefs,Central,"v.1(1990)-ser.2:v.1(2000), ser.2:v.4(2003)",ser.2:v.3(2002)`,
  ])
}

test "an exception can have any year that the periods give to its volume" with scenarios {
  tides = Journal {
    periods: [
      Period { ..Period(1, 4, year: 1990, issues: 2), volumes_per_year: 2 },
      Period(5, 5, year: 1992, issues: 1),
      Period { ..Period(5, 5, year: 1993, issues: 2), first_number: 2 },
      Period(6, 6, year: 1994, issues: 2),
    ],
    combined: ["v.4:no.1/2(1991)"],
    never_published: ["v.2(1990)-v.3(1991)", "v.5(1993)"],
  }

  held = rows("Central", [1], "1 2") + rows("Central", [4], "1/2") + rows("Central", [6], "1")
  expect Files([tides], held).run(command)
    == statements(["tides,Central,v.1(1990)-v.6:no.1(1994),"])
}

test "input that only resembles a slip is accepted" with scenarios {
  tides = Journal {
    periods: [
      Period { ..Period(1, 1, year: 1990, issues: 2), numbering: "continuous" },
      Period(2, 4, year: 1991, issues: 2),
      Period { ..Period(5, 5, year: 1994, issues: 2), numbering: "continuous", first_number: 3 },
      Period { ..Period(7, 7, year: 1995, issues: 2), numbering: "continuous", series: 2 },
    ],
    never_published: ["v.2-v.4"],
  }

  held = """
    library,journal,series,volume,number,note
    Central,tides,,1,1,"torn, 12"" tall"
    Central,tides,,1,2,
    Central,tides,,5,3,
    Central,tides,,5,4,
    Central,tides,2,7,1,
    Central Annex,tides,2,7,2,
    """
  expect Files { ..Files([tides]), held }.run(command) == statements([
    "tides,Central,v.1(1990)-ser.2:v.7:no.1(1995),",
    "tides,Central Annex,ser.2:v.7:no.2(1995),",
  ])
}

test "the largest numbers that a pattern can give are written and read back" with scenarios {
  most = 1 << 56
  period = Period { ..Period(most, most, year: most, issues: 3), series: most, first_number: most }
  held = rows("A", [most], "{most} {most + 2}", series: "{most}")
  issues = [0, 1, 2].map(later => "ser.{most}:v.{most}:no.{most + later}({most})")
  expect Files([Journal { periods: [period] }], held).run(command)
    == statements(["tides,A,\"{issues[0]}, {issues[2]}\",{issues[1]}"])
}

test "a file is read as a spreadsheet might save it" with scenarios {
  tides = Journal { periods: [Period { ..Period(1, 2, year: 1990, issues: 4), combined: ["2/3"] }] }
  held = """
    \u{feff}number,note,volume,series,journal,library,note
    4,,1,,tides,Central,

    3,torn,1,1, tides , Central ,bound
    1,,1,,tides,Central,
    1,second copy,1,,tides,Central,
    2,,2,,tides,Central,
    """
  expect Files { ..Files([tides]), held: held.replace("\n", "\r\n") }.run(command)
    == statements([`tides,Central,"v.1(1990), v.2:no.2/3(1991)",v.2:no.1(1991)`])
}

test "a gap runs across a jump in the numbers, unless the jump is declared" with scenarios {
  low = Period(1, 1, year: 1990, issues: 4)
  jump = Period { ..low, issues_per_volume: 96, first_number: 5 }
  high = Period { ..low, first_number: 101 }
  tides = Journal { periods: [low, high] }
  reefs = Journal { id: "reefs", periods: [low, jump, high], never_published: ["v.1:no.5-100"] }
  held = rows("Central", [1], "1 2 3 102 103 104")
    + rows("Central", [1], "1 2 3 102 103 104", journal: "reefs")
  expect Files([tides, reefs], held).run(command) == statements([
    `tides,Central,"v.1:no.1-3(1990), v.1:no.102-104(1990)",v.1:no.4-101(1990)`,
    `reefs,Central,"v.1:no.1-3(1990), v.1:no.102-104(1990)","v.1:no.4(1990), v.1:no.101(1990)"`,
  ])
}

test "a note neither takes a row off the shelf nor adds one" with scenarios {
  input = Files([Journal { periods: [Period(1, 2, year: 1990, issues: 4)] }])
  bound = """
    library,journal,series,volume,number,note
    Central,tides,,1,1,bound ~1991
    Central,tides,,1,2,
    Central,tides,,1,4,
    """
  expect Files { ..input, held: "{bound}\n" }.run(command)
    == statements([`tides,Central,"v.1:no.1-2(1990), v.1:no.4(1990)",v.1:no.3(1990)`])

  see_above = """
    library,journal,series,volume,number,note
    Central,tides,,1,2,see ^ above
    Central,tides,,1,3,
    Central,tides,,1,4,
    """
  expect Files { ..input, held: "{see_above}\n" }.run(command)
    == statements(["tides,Central,v.1:no.2-4(1990),"])
}
