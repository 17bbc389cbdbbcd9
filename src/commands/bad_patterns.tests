// How a mistake in the patterns is refused.
import server/scenarios
import ./files {
  Files, Journal, Period, annual, commands_with_no_month, holdings_header, not_utf8, open_quarterly,
  quarterly, refused, rows,
}

const advice_on_skips =
  "add a period for what's skipped, and list it under never_published if it never appeared"

test "a mistake in a pattern names its journal" with scenarios {
  reefs = Journal { id: "reefs", periods: [quarterly] }
  tides = Journal {
    periods: [
      Period { ..Period(3, 4, year: 1992, issues: 4), numbering: "continuous", first_number: 25 },
      Period(1, 1, year: 1995, issues: 4),
    ],
  }

  Files([tides, reefs]).expect_refusal([
    "journals: journal tides: v.1:no.1 can't follow v.4:no.32; "
      + "list the periods in order, with a new series where the volumes start again",
  ])
}

test "a skipped period is refused, and its volumes aren't claimed" with scenarios {
  tides = Journal { periods: [quarterly, Period(5, 5, year: 1994, issues: 4)] }
  Files([tides], rows("Central", [1, 5], "1 2 3 4"))
    .expect_refusal(["journals: journal tides: the periods skip v.2-v.4; {advice_on_skips}"])
}

test "a skipped series is refused, and its years aren't claimed" with scenarios {
  tides = Journal {
    periods: [annual(series: 1, volumes: 2, year: 1990), annual(series: 3, volumes: 2, year: 2010)],
  }

  held = rows("Central", [1, 2], "1", series: "1") + rows("Central", [1, 2], "1", series: "3")
  Files([tides], held)
    .expect_refusal(["journals: journal tides: the periods skip series 2; {advice_on_skips}"])
}

test "continuous numbers aren't taken to start again at 1" with scenarios {
  tides = Journal {
    periods: [
      Period { ..quarterly, numbering: "continuous" },
      Period { ..Period(2, 2, year: 1991, issues: 6), numbering: "continuous" },
    ],
  }

  Files([tides], rows("Central", [1], "4") + rows("Central", [2], "5 6")).expect_refusal([
    "journals: journal tides: the period from v.2 needs a first_number, "
      + "since it's continuous and isn't the first of its series",
  ])
}

test "a journal that plans over a million numbers is refused by name" with scenarios {
  tides = Journal { periods: [Period(1, 1, year: 1990, issues: 1_000_001)] }
  Files([tides], rows("Central", [1], "1")).expect_refusal([
    "journals: journal tides: the periods plan more than 1,000,000 numbers; "
      + "look for a slip in last_volume or issues_per_volume",
  ])
}

test "an open period needs --as-of" with scenarios {
  input = Files([Journal { periods: [open_quarterly] }], rows("Central", [1], "1"))
  expect input.run(each(commands_with_no_month)) == refused([
    "journals: journal tides: its last period has no last_volume, so --as-of is needed",
  ])
}

test "a volume that follows a later series isn't taken for one of the first" with scenarios {
  tides = Journal {
    periods: [annual(series: 1, volumes: 4, year: 1990), annual(series: 2, volumes: 4, year: 2000)],
    never_published: ["ser.2:v.2, v.3"],
  }

  held = rows("Central", [1, 2, 4], "1", series: "1") + rows("Central", [1, 4], "1", series: "2")
  Files([tides], held).expect_refusal([
    `journals: journal tides: can't read "ser.2:v.2, v.3": `
      + "v.3 comes after ser.2, so it has to name its series, even if that's ser.1",
  ])
}

test "a wrong year in never_published is refused, and hides no gap" with scenarios {
  tides = Journal {
    periods: [annual(series: 1, volumes: 4, year: 1990)],
    never_published: ["v.2(1992)"],
  }

  Files([tides], rows("Central", [1, 4], "1", series: "1")).expect_refusal([
    `journals: journal tides: "v.2(1992)" has v.2 in 1992, but the periods put it in 1991; `
      + "mend the volume or the year",
  ])
}

test "a wrong year in combined is refused" with scenarios {
  tides = Journal { periods: [Period(1, 4, year: 1990, issues: 4)], combined: ["v.2:no.3/4(1992)"] }
  Files([tides], rows("Central", [2], "3")).expect_refusal([
    `journals: journal tides: "v.2:no.3/4(1992)" has v.2 in 1992, but the periods put it in 1991; `
      + "mend the volume or the year",
  ])
}

// The mistakes below are in the JSON itself, so their files are written out.

test "the first line of the patterns that isn't UTF-8 is named" with scenarios {
  patterns = `
    [{"id": "tides",
      "title": "Mar§es",
      §"periods": [{"first_volume": 1, "last_volume": 1, "first_year": 1990, "issues_per_volume": 4}]}]
    `
  (blank, ending) = (each("", "\n", "\n\n"), each("\n", "\r\n"))
  Files { journals: (blank + patterns).replace("\n", ending) }.expect_refusal([
    "journals: line {blank.size + 2}: {not_utf8}",
  ])
}

test "a field that's given twice names its journal" with scenarios {
  journals = `
    [{"id": "tides", "title": "Tides",
      "periods": [{"first_volume": 1, "last_volume": 1, "first_year": 1990, "issues_per_volume": 4}],
      "never_published": ["v.1:no.2"], "never_published": ["v.1:no.3"]}]
    `
  Files { journals, held: holdings_header + rows("Central", [1], "1") }.expect_refusal([
    `journals: journal tides: "[0].never_published": appears twice`,
  ])
}

test "a repeat in a later journal doesn't take the name off a mistake" with scenarios {
  journals = `
    [{"id": "tides", "claim_after": "x", "title": "Tides",
      "periods": [{"first_volume": 1, "last_volume": 1, "first_year": 1990, "issues_per_volume": 4}]},
     {"id": "reefs", "title": "Reefs", "title": "Tides",
      "periods": [{"first_volume": 1, "last_volume": 1, "first_year": 1990, "issues_per_volume": 4}]}]
    `
  Files { journals }.expect_refusal([
    `journals: journal tides: "[0].claim_after": must be a whole number`,
  ])
}
