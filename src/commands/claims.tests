// What `claims` prints for good input.
import server/scenarios { CommandResult }
import ./files { Files, Journal, Period, open_quarterly, rows }

const command = "claims journals held subscribed"

// What the command prints, given its rows.
fn claims(lines: [Text]) -> CommandResult {
  CommandResult {
    stdout: "journal,library,issue,due,reason,held_by\n" + lines.map(line => "{line}\n").join(""),
  }
}

test "claims give their reasons, and who holds each issue" with scenarios {
  tides = Journal {
    periods: [Period { ..Period(3, none, year: 2026, issues: 12), combined: ["7/8"] }],
    never_published: ["v.3:no.4"],
  }

  held = rows("Marine", [3], "1 2 3 5 6 7/8 9")
    + rows("Central", [3], "1 3 5")
    + rows("Arts", [3], "2 6")
    + rows("Law", [3], "1 2 3 5 6 7/8 10")
  subscribed = "Marine,tides,2026-01,\nLaw,tides,2026-01,\nCentral,tides,2026-01,\n"
  expect Files([tides], held, subscribed).run("{command} --as-of 2026-10") == claims([
    "tides,Central,v.3:no.2(2026),2026-02,skipped,Arts; Law; Marine",
    "tides,Central,v.3:no.6(2026),2026-06,overdue,Arts; Law; Marine",
    "tides,Central,v.3:no.7/8(2026),2026-08,overdue,Law; Marine",
    "tides,Law,v.3:no.9(2026),2026-09,skipped,Marine",
  ])
}

test "a library that holds nothing claims by the months that a period gives" with scenarios {
  tides = Journal { periods: [Period { ..open_quarterly, months: [9, 12, 3, 6] }], claim_after: 0 }
  held = rows("Central", [1], "2")
  subscribed = "Annex,tides,2026-01,\nAnnex,tides,2024-12,2025-03\nAnnex,tides,2025-02,2025-06\n"
  expect Files([tides], held, subscribed).run("{command} --as-of 2026-03") == claims([
    "tides,Annex,v.1:no.2(2024),2024-12,overdue,Central",
    "tides,Annex,v.1:no.3(2024),2025-03,overdue,",
    "tides,Annex,v.1:no.4(2024),2025-06,overdue,",
    "tides,Annex,v.2:no.3(2025),2026-03,overdue,",
  ])
}

test "claims follow a journal into a new series" with scenarios {
  wave = Journal {
    id: "wave",
    title: "Wave Letters",
    periods: [
      Period(1, 1, year: 2025, issues: 1),
      Period {
        ..Period(1, none, year: 2026, issues: 5),
        series: 2,
        volumes_per_year: 2,
        numbering: "continuous",
      },
    ],
    combined: ["ser.2:v.1:no.4/5"],
    claim_after: 3,
  }

  tides = Journal { periods: [open_quarterly] }
  held = rows("Central", [1], "1 2 3", series: "2", journal: "wave") + rows("Central", [3], "1 2 3")
  subscribed = "Central,tides,2026-01,\nCentral,wave,2025-01,\n"
  expect Files([wave, tides], held, subscribed).run("{command} --as-of 2026-11") == claims([
    "wave,Central,v.1:no.1(2025),2025-01,skipped,",
    "wave,Central,ser.2:v.1:no.4/5(2026),2026-05,overdue,",
    "wave,Central,ser.2:v.2:no.6(2026),2026-07,overdue,",
    "wave,Central,ser.2:v.2:no.7(2026),2026-08,overdue,",
  ])
}

test "with nothing to claim, there's just the header" with scenarios {
  subscribed = each("", "Central,tides,2024-01,2024-03\n")
  input = Files([Journal { periods: [open_quarterly] }], rows("Central", [1], "1"), subscribed)
  expect input.run("{command} --as-of 2026-04") == claims([])
}

test "an issue can be due in the last year that a pattern can give" with scenarios {
  year = 1 << 56
  tides = Journal { periods: [Period(1, 1, year, issues: 4)] }
  expect Files([tides], rows("A", [1], "2"), "A,tides,2026-01,\n").run("{command} --as-of 2026-04")
    == claims(["tides,A,v.1:no.1({year}),{year}-01,skipped,"])
}

test "names are in order of character code, and are written as they are" with scenarios {
  tides = Journal { periods: [Period(1, 1, year: 2026, issues: 4)] }
  holders = ["École", "annex", "Zoology", "Law; Annex", "Branch 2", "Branch 10", "=1+1"]
  held = holders.map(library => rows(library, [1], "1")).join("") + rows(`"Arts, Main"`, [1], "2")
  subscribed = "\"Arts, Main\",tides,2026-01,\n"
  expect Files([tides], held, subscribed).run("{command} --as-of 2026-04") == claims([
    `tides,"Arts, Main",v.1:no.1(2026),2026-01,skipped,`
      + "=1+1; Branch 10; Branch 2; Law; Annex; Zoology; annex; École",
  ])
}

test "an issue is claimed by the month of its last part, or early if it's skipped" with scenarios {
  tides = Journal {
    periods: [
      Period(1, 1, year: 1990, issues: 4),
      Period { ..Period(1, 1, year: 1991, issues: 4), first_number: 5 },
    ],
    combined: ["v.1:no.4/5"],
  }

  reefs = Journal { id: "reefs", title: "Reefs", periods: [Period(1, none, year: 2000, issues: 4)] }
  held = rows("Central", [1], "1") + rows("Marine", [1], "3", journal: "reefs")
  subscribed = "Marine,reefs,2000-01,\nCentral,tides,1991-01,1991-04\n"
  expect Files([tides, reefs], held, subscribed).run("{command} --as-of 2000-01") == claims([
    "tides,Central,v.1:no.4/5(1990),1991-01,overdue,",
    "tides,Central,v.1:no.6(1991),1991-04,overdue,",
    "reefs,Marine,v.1:no.1(2000),2000-01,skipped,",
    "reefs,Marine,v.1:no.2(2000),2000-04,skipped,",
  ])
}

test "a note neither loses a subscription nor changes a shelf" with scenarios {
  tides = Journal { periods: [Period(1, 2, year: 1990, issues: 4)] }
  up_to_note = "library,journal,from,to,note\nCentral,tides,1990-01,1990-12"
  lacks_two = Files([tides], rows("Central", [1], "1 3") + rows("Marine", [1], "2"))
  paid = Files { ..lacks_two, subscribed: "{up_to_note},paid ~1989\n" }
  expect paid.run("{command} --as-of 1991-01") == claims([
    "tides,Central,v.1:no.2(1990),1990-04,skipped,Marine",
    "tides,Central,v.1:no.4(1990),1990-10,overdue,",
  ])

  lacks_first = Files([tides], rows("Central", [1], "2 3 4") + rows("Marine", [1], "1"))
  see_above = Files { ..lacks_first, subscribed: "{up_to_note},see ^ above\n" }
  expect see_above.run("{command} --as-of 1991-01")
    == claims(["tides,Central,v.1:no.1(1990),1990-01,skipped,Marine"])
}
