// What `audit` prints for good input, and how it stops if an old statement can't be read.
import server/scenarios { CommandResult }
import ../old_summarizer { OldSummarizer }
import ./files { Files, Journal, Period, annual, holdings_header, rows, sample }

const command = "audit journals held"
const sample_audit: Str = embed "../../sample/audit.txt"

const twelve = "1 2 3 4 5 6 7 8 9 10 11 12"

fn no_findings(statement_count: Int) -> CommandResult {
  stdout = "Old statements that misdirect borrowers: 0 of {statement_count}\n"
    + "Issues listed but not on the shelf: 0\n"
    + "Issues on the shelf but not listed: 0\n"
  CommandResult { stdout }
}

test "the sample's audit" with scenarios {
  expect sample.run(command) == CommandResult { exit_code: 1, stdout: sample_audit }
}

test "an audit that finds nothing exits with 0" with scenarios {
  held = holdings_header + rows("Marine", [8], "1", journal: "harbor")
  expect Files { ..sample, held }.run(command) == no_findings(1)
}

test "an old statement isn't wrong if it lists the same published issues" with scenarios {
  tides = Journal {
    periods: [Period(1, 2, year: 1990, issues: 12)],
    never_published: ["v.1:no.11"],
  }

  reefs = Journal { id: "reefs", title: "Reefs", periods: [Period(1, 2, year: 1990, issues: 4)] }
  held = rows("Central", [1], "1 2 3 4 5 6 7 8 9 10 12")
    + rows("Marine", [2], "1 5")
    + rows("Law", [1, 2], "1 2 3 4", journal: "reefs")
  expect Files([tides, reefs], held).run(command) == no_findings(3)
}

test "a finding names every holder, and a combined issue counts once" with scenarios {
  tides = Journal {
    periods: [Period { ..Period(1, 1, year: 1990, issues: 12), combined: ["7/8"] }],
  }

  held = rows("Marine", [1], "6 9")
    + rows("Law", [1], "1 2")
    + rows("Central", [1], "2 3")
    + rows("Arts", [1], "1 4")
  stdout = """
    Tides (tides) at Arts
      old: v.1:no.1-4
      new: v.1:no.1(1990), v.1:no.4(1990)
      not on the shelf: v.1:no.2(1990); send borrowers to Central or Law
      not on the shelf: v.1:no.3(1990); send borrowers to Central

    Tides (tides) at Marine
      old: v.1:no.6-9
      new: v.1:no.6(1990), v.1:no.9(1990)
      not on the shelf: v.1:no.7/8(1990); no library holds it

    Old statements that misdirect borrowers: 2 of 4
    Issues listed but not on the shelf: 3
    Issues on the shelf but not listed: 0

    """
  expect Files([tides], held).run(command) == CommandResult { exit_code: 1, stdout }
}

test "an issue that the old statement left out is reported" with scenarios {
  OldSummarizer.summarize.answer_next("v.8:no.1")
  held = holdings_header + rows("Marine", [8], "1 2", journal: "harbor")
  ran = Files { ..sample, held }.run(command)
  expect ran.exit_code == 1
  expect ran.stdout.contains("  not listed: v.8:no.2(2004); send borrowers here\n")
  expect ran.stdout.ends_with("Issues on the shelf but not listed: 1\n")
}

test "what isn't on the shelf doesn't name what never appeared" with scenarios {
  tides = Journal {
    periods: [Period(8, 8, year: 2004, issues: 18)],
    never_published: ["v.8:no.15-16"],
  }

  held = rows("Central", [8], "{twelve} 13 14 17 18") + rows("Marine", [8], twelve)
  stdout = """
    Tides (tides) at Marine
      old: v.8
      new: v.8:no.1-12(2004)
      not on the shelf: v.8:no.13-14(2004); send borrowers to Central
      not on the shelf: v.8:no.17-18(2004); send borrowers to Central

    Old statements that misdirect borrowers: 1 of 2
    Issues listed but not on the shelf: 4
    Issues on the shelf but not listed: 0

    """
  expect Files([tides], held).run(command) == CommandResult { exit_code: 1, stdout }
}

test "a title or a library's name can't add a line to the report" with scenarios {
  input = Files {
    journals: sample.journals.replace("Harbor ", `Harbor\n`),
    held: sample.held.replace("Marine", "Ma\u{b}rine"),
  }

  expect input.run(command).stdout
    == sample_audit.replace("Harbor ", "Harbor\u{fffd}").replace("Marine", "Ma\u{fffd}rine")
}

test "the audit leaves out what isn't out yet" with scenarios {
  harbor = Journal {
    id: "harbor",
    title: "Harbor Bulletin",
    periods: [Period(8, none, year: 2026, issues: 24)],
  }

  reef = Journal {
    id: "reef",
    title: "Reef Notes",
    periods: [Period(1, 1, year: 2026, issues: 18)],
  }

  held = rows("Central", [8], twelve, journal: "harbor")
    + rows("Marine", [8], "16", journal: "harbor")
    + rows("Law", [1], twelve, journal: "reef")
  stdout = """
    Harbor Bulletin (harbor) at Central
      old: v.8
      new: v.8:no.1-12(2026)
      not on the shelf: v.8:no.13-15(2026); no library holds it
      not on the shelf: v.8:no.16(2026); send borrowers to Marine

    Old statements that misdirect borrowers: 1 of 3
    Issues listed but not on the shelf: 4
    Issues on the shelf but not listed: 0

    """
  expect Files([harbor, reef], held).run("{command} --as-of 2026-07")
    == CommandResult { exit_code: 1, stdout }
}

test "an audit exits with 0 if all that's wrongly listed is still to come" with scenarios {
  tides = Journal { periods: [Period(1, none, year: 2024, issues: 24)] }
  expect Files([tides], rows("Law", [1], twelve)).run("{command} --as-of 2024-06") == no_findings(1)
}

test "an audit that can't finish prints no report" with scenarios {
  OldSummarizer.summarize.answer_next("all of it")
  ran = sample.run(command)
  expect ran.exit_code == 3 and ran.stdout == ""
  expect ran.stderr.starts_with("holdings: estuary at Central: the old statement can't be read")
}

test "an old statement that leaves out a later series stops the audit" with scenarios {
  OldSummarizer.summarize.answer_next("ser.2:v.1-v.2")
  tides = Journal {
    periods: [annual(series: 1, volumes: 4, year: 1990), annual(series: 2, volumes: 4, year: 2000)],
  }

  ran = Files([tides], rows("Central", [1], "1", series: "2")).run(command)
  expect ran.exit_code == 3 and ran.stdout == ""
  expect ran.stderr.starts_with("holdings: tides at Central: the old statement can't be read")
  expect ran.stderr.contains("v.2 comes after ser.2, so it has to name its series")
}
