// These tests run the real main on a simulated machine.
import server/scenarios { CommandResult, run_command, start_command, write_file }

const sample_journals: Str = embed "../sample/journals.json"
const sample_holdings: Str = embed "../sample/holdings.csv"
const header = "library,journal,series,volume,number\n"

pub fn with_machine(scene: fn()) { scenarios.run(main, autostart: false, scene) }

fn with_tool(scene: fn()) {
  scenarios.run(
    main,
    autostart: false,
    files: [("journals", sample_journals), ("held", sample_holdings)],
    scene,
  )
}

test "a row that contradicts the pattern stops the run" with scenarios {
  with_tool(() => {
    write_file("held", "{header}Marine,estuary,,2,4\nMarine,estuary,,2,6\nMarine,harbor,,9,1\n")
    stderr = "holdings: held: line 2: v.2:no.4 isn't a published issue of estuary\n"
      + "holdings: held: line 4: v.9:no.1 isn't a published issue of harbor\n"
    expect run_command("statements journals held") == CommandResult { exit_code: 2, stderr }
  })
}

test "a mistake in a pattern names its journal" with scenarios {
  with_tool(() => {
    write_file("journals", sample_journals.replace(`"series": 2, `, ""))
    stderr = "holdings: journals: journal estuary: v.1:no.1 can't follow v.4:no.32; "
      + "list the periods in order, with a new series where the volumes start again\n"
    expect run_command("statements journals held") == CommandResult { exit_code: 2, stderr }
  })
}

const quarterly = `"first_volume": 1, "last_volume": 1, "first_year": 1990, "issues_per_volume": 4`

// Each period is given as its fields.
fn tides(periods: [Text], never_published: Str = "") -> Text {
  objects = periods.map(fields => "\{{fields}}").join(", ")
  `[{"id": "tides", "title": "Tides", "periods": [`
    + objects
    + `], "never_published": [`
    + never_published
    + "]}]"
}

fn rows_of(library: Str, volume: Int, numbers: Str) -> Text {
  numbers.words().map(number => "{library},tides,,{volume},{number}\n").join("")
}

fn expect_refusal(journals: Str, holdings: Str, problems: [Text]) {
  stderr = problems.map(problem => "holdings: {problem}\n").join("")
  with_tool(() => {
    write_file("journals", journals)
    write_file("held", holdings)
    for command in ["statements", "statements --years", "audit"] {
      expect run_command("{command} journals held") == CommandResult { exit_code: 2, stderr }
    }
  })
}

test "ditto marks are refused, and don't swallow the rows between them" with scenarios {
  holdings = """
    library,journal,series,volume,number,note
    Central,tides,,1,1,bound
    Central,tides,,1,2,"
    Central,tides,,1,3,"
    Central,tides,,1,4,
    """
  expect_refusal(tides([quarterly]), holdings, [
    "held: line 3: a quote isn't closed on this line",
    "held: line 4: a quote isn't closed on this line",
  ])
}

test "a forgotten period is refused, and its volumes aren't claimed" with scenarios {
  fifth = `"first_volume": 5, "last_volume": 5, "first_year": 1994, "issues_per_volume": 4`
  rows = rows_of("Central", 1, "1 2 3 4") + rows_of("Central", 5, "1 2 3 4")
  expect_refusal(tides([quarterly, fifth]), header + rows, [
    "journals: journal tides: the periods skip v.2-v.4; "
      + "add a period for what's skipped, and list it under never_published if it never appeared",
  ])
}

test "a library's name in other capitals is refused, and leaves no false gap" with scenarios {
  rows = "Central,tides,,1,1\nCentral,tides,,1,2\ncentral,tides,,1,3\nCentral,tides,,1,4\n"
  expect_refusal(tides([quarterly]), header + rows, [
    `held: line 4: library "central" is spelled "Central" on line 2; `
      + "make the capitals and the white space the same",
  ])
}

test "continuous numbers aren't taken to start again at 1" with scenarios {
  second = `"first_volume": 2, "last_volume": 2, "first_year": 1991, "issues_per_volume": 6`
  periods = [quarterly, second].map(fields => fields + `, "numbering": "continuous"`)
  rows = "Central,tides,,1,4\nCentral,tides,,2,5\nCentral,tides,,2,6\n"
  expect_refusal(tides(periods), header + rows, [
    "journals: journal tides: the period from v.2 needs a first_number, "
      + "since it's continuous and isn't the first of its series",
  ])
}

test "a journal that plans over a million numbers is refused by name" with scenarios {
  period = quarterly.replace(": 4", ": 1000001")
  expect_refusal(tides([period]), header + rows_of("Central", 1, "1"), [
    "journals: journal tides: the periods plan more than 1,000,000 numbers; "
      + "look for a slip in last_volume or issues_per_volume",
  ])
}

// An open quarterly, whose v.3 is for 2026.
const current = `"first_volume": 1, "first_year": 2024, "issues_per_volume": 4`

// Runs a command on these files, with the options given after them.
fn expect_run(command: Str, journals: Str, holdings: Str, options: Str, expected: CommandResult) {
  with_tool(() => {
    write_file("journals", journals)
    write_file("held", holdings)
    expect run_command("{command} journals held {options}") == expected
  })
}

test "an open period needs --as-of" with scenarios {
  expect_refusal(tides([current]), header + rows_of("Central", 1, "1"), [
    "journals: journal tides: its last period has no last_volume, so --as-of is needed",
  ])
}

test "a row beyond the year after --as-of is refused" with scenarios {
  rows = rows_of("Central", 4, "4") + rows_of("Central", 5, "1")
  stderr = "holdings: held: line 3: v.5:no.1 isn't a published issue of tides\n"
  expect_run("statements", tides([current]), header + rows, "--as-of 2026-12", CommandResult {
    exit_code: 2,
    stderr,
  })
}

test "--as-of has to be a month" with scenarios {
  with_tool(() => {
    ran = run_command("{each("statements", "audit")} journals held --as-of 2026-13")
    expect ran.exit_code == 2 and ran.stdout == ""
    expect ran.stderr.contains("--as-of") and ran.stderr.contains("YYYY-MM")
  })
}

test "the commands for staff refuse --years" with scenarios {
  with_tool(() => {
    write_file("subscribed", "library,journal,from,to\n")
    command = each("audit journals held", "claims journals held subscribed --as-of 2026-08")
    stderr = "holdings: unknown option --years (see --help)\n"
    expect run_command("{command} --years") == CommandResult { exit_code: 2, stderr }
  })
}

test "--years takes no value" with scenarios {
  with_tool(() => {
    ran = run_command("statements journals held {each("--years=1990", "--years 1990")}")
    expect ran.exit_code == 2 and ran.stdout == ""
  })
}

fn expect_claims(
  journals: Str,
  rows: Str,
  subscriptions: Str,
  as_of: Str,
  expected: CommandResult,
) {
  with_tool(() => {
    write_file("journals", journals)
    write_file("held", header + rows)
    write_file("subscribed", "library,journal,from,to\n{subscriptions}")
    expect run_command("claims journals held subscribed --as-of {as_of}") == expected
  })
}

test "a subscriber's spelling is compared with the holdings, even if those have a bad row"
    with scenarios {
  is_row_bad = each(false, true)
  rows = rows_of("Central", 1, if is_row_bad { "1 5" } else { "1" })
  bad_row = if is_row_bad {
    "holdings: held: line 3: v.1:no.5 isn't a published issue of tides\n"
  } else {
    ""
  }

  stderr = bad_row
    + `holdings: subscribed: line 2: library "central" is spelled "Central" on line 2 of the holdings; `
    + "make the capitals and the white space the same\n"
  expect_claims(tides([current]), rows, "central,tides,2024-01,\n", "2026-04", CommandResult {
    exit_code: 2,
    stderr,
  })
}

test "claims need --as-of, even if no period is open" with scenarios {
  with_tool(() => {
    write_file("subscribed", "library,journal,from,to\n")
    ran = run_command("claims journals held subscribed")
    expect ran.exit_code == 2 and ran.stdout == "" and ran.stderr.contains("--as-of")
  })
}

fn expect_bad_pattern(journals: Str, rows: Str, problem: Str) {
  expect_refusal(journals, header + rows, ["journals: {problem}"])
  stderr = "holdings: journals: {problem}\n"
  expect_claims(journals, rows, "", "2026-04", CommandResult { exit_code: 2, stderr })
}

// A series that has one issue a year, from v.1.
fn annual(series: Int, first_year: Int, last_volume: Int) -> Text {
  "\"series\": {series}, \"first_volume\": 1, \"last_volume\": {last_volume}, "
    + "\"first_year\": {first_year}, \"issues_per_volume\": 1"
}

// Central's rows for some volumes of such a series.
fn annual_rows(series: Int, volumes: [Int]) -> Text {
  volumes.map(volume => "Central,tides,{series},{volume},1\n").join("")
}

// Joins two files of patterns, and renames the second one's journal.
fn with_reefs(first: Str, second: Str) -> Text {
  "{first.trim_suffix("]")}, {second.trim_prefix("[").replace("tides", "reefs")}"
}

const two_series: List<Text> = [annual(1, 1990, 4), annual(2, 2000, 4)]

test "a volume that follows a later series isn't taken for one of the first" with scenarios {
  expect_bad_pattern(
    tides(two_series, never_published: `"ser.2:v.2, v.3"`),
    annual_rows(1, [1, 2, 4]) + annual_rows(2, [1, 4]),
    `journal tides: can't read "ser.2:v.2, v.3": `
      + "v.3 comes after ser.2, so it has to name its series, even if that's ser.1",
  )
}

test "a forgotten series is refused, and its years aren't claimed" with scenarios {
  expect_bad_pattern(
    tides([annual(1, 1990, 2), annual(3, 2010, 2)]),
    annual_rows(1, [1, 2]) + annual_rows(3, [1, 2]),
    "journal tides: the periods skip series 2; "
      + "add a period for what's skipped, and list it under never_published if it never appeared",
  )
}

test "a wrong year in never_published is refused, and hides no gap" with scenarios {
  expect_bad_pattern(
    tides([annual(1, 1990, 4)], never_published: `"v.2(1992)"`),
    annual_rows(1, [1, 4]),
    `journal tides: "v.2(1992)" has v.2 in 1992, but the periods put it in 1991; `
      + "mend the volume or the year",
  )
}

fn with_combined(journals: Str, entries: Str) -> Text {
  journals.replace(`"periods"`, "\"combined\": [{entries}], \"periods\"")
}

test "a wrong year in combined is refused" with scenarios {
  period = `"first_volume": 1, "last_volume": 4, "first_year": 1990, "issues_per_volume": 4`
  expect_bad_pattern(
    with_combined(tides([period]), `"v.2:no.3/4(1992)"`),
    rows_of("Central", 2, "3"),
    `journal tides: "v.2:no.3/4(1992)" has v.2 in 1992, but the periods put it in 1991; `
      + "mend the volume or the year",
  )
}

// Puts these bytes in the place of each §.
fn with_bytes(text: Str, bytes: [u8]) -> List<u8> { text.bytes.replace("§", bytes) }

const grave_e: List<u8> = [0xe8]  // This is è in Windows-1252.
const not_utf8 = "it isn't UTF-8 text; save the file as UTF-8"

test "a line that isn't UTF-8 is listed, and doesn't hide the other file's bad rows"
    with scenarios {
  with_tool(() => {
    write_file("journals", tides([quarterly]))
    write_file("held", header + rows_of("Central", 9, "1"))
    subscriptions = "library,journal,from,to\nBiblioth§que,tides,1990-01,\n"
    write_file("subscribed", with_bytes(subscriptions, grave_e))
    stderr = "holdings: held: line 2: v.9:no.1 isn't a published issue of tides\n"
      + "holdings: subscribed: line 2: {not_utf8}\n"
    expect run_command("claims journals held subscribed --as-of 1995-10")
      == CommandResult { exit_code: 2, stderr }
  })
}

// A line that serves for either CSV file. § stands for some bytes that aren't UTF-8.
table Line       | text: Str                               | problem: Str {
  good           | "Bibliothèque,tides,,1,1,1990-01,,worn" | ""
  blank          | ""                                      | ""
  undeclared     | "Central,tydes,,1,1,1990-01,,"          | `journal "tydes" has no pattern`
  ditto          | `Central,tides,,1,1,1990-01,,"`         | "a quote isn't closed on this line"
  in_name        | "Biblioth§que,tides,,1,1,1990-01,,"     | not_utf8
  at_start       | "§,tides,,1,1,1990-01,,"                | not_utf8
  in_note        | "Central,tides,,1,1,1990-01,,§"         | not_utf8
  in_quotes      | `Central,tides,,1,1,1990-01,,"§"`       | not_utf8
  in_open_quote  | `Central,tides,,1,1,1990-01,,"§`        | not_utf8
  after_a_return | "Central,tides,,1,1,1990-01,,\r§"       | not_utf8
  alone          | "§"                                     | not_utf8
}

// These are a letter and a space in Windows-1252, a character that's cut off, an overlong comma,
// half of a surrogate pair, and the mark that UTF-16 starts with.
const stray_bytes: List<List<u8>> = [
  grave_e,
  [0xa0],
  [0xe2, 0x82],
  [0xc0, 0xac],
  [0xed, 0xa0, 0x80],
  [0xff, 0xfe],
]

data Sheet { starts_blank: Bool, has_bad_header: Bool, lines: List<Line>, has_returns: Bool }

// Writes the file, and returns what has to be said of it.
fn Sheet.write(self, name: Str, stray: [u8]) -> Text {
  var lines: List<Text> = if @starts_blank { [""] } else { [] }
  note = if @has_bad_header { "r§f" } else { "réf" }
  lines.push("library,journal,series,volume,number,from,to,{note}")
  bad_header = "holdings: {name}: line {lines.size}: {not_utf8}\n"
  var bad_rows = ""
  for line in @lines {
    lines.push(line.text)
    if line.problem != "" {
      bad_rows.add("holdings: {name}: line {lines.size}: {line.problem}\n")
    }
  }

  write_file(name, with_bytes(lines.join(if @has_returns { "\r\n" } else { "\n" }), stray))
  if @has_bad_header { bad_header } else { bad_rows }
}

test "exactly the bad lines of both files are listed, whatever bytes they have" (
  holdings: Sheet,
  subscriptions: Sheet,
  pick: u8,
) with scenarios {
  stray = stray_bytes[Int(pick) % stray_bytes.size]
  with_tool(() => {
    write_file("journals", tides([quarterly]))
    of_holdings = holdings.write("held", stray)
    of_both = of_holdings + subscriptions.write("subscribed", stray)
    for (command, stderr) in [
      ("statements journals held", of_holdings),
      ("claims journals held subscribed --as-of 1995-10", of_both),
    ] {
      ran = run_command(command)
      expect ran.stderr == stderr
      expect if stderr == "" { ran.exit_code == 0 } else { ran.exit_code == 2 and ran.stdout == "" }
    }
  })
}

test "the first line of the patterns that isn't UTF-8 is named" with scenarios {
  (blank, ending) = (each("", "\n", "\n\n"), each("\n", "\r\n"))
  journals = blank + tides([quarterly]).replace(`"title": "Tides",`, "\n\"title\": \"Mar§es\",\n§")
  with_tool(() => {
    write_file("journals", with_bytes(journals.replace("\n", ending), grave_e))
    stderr = "holdings: journals: line {blank.size + 2}: {not_utf8}\n"
    expect run_command("{each("statements", "audit")} journals held")
      == CommandResult { exit_code: 2, stderr }
  })
}

test "a field that's given twice names its journal" with scenarios {
  journals = tides([quarterly], never_published: `"v.1:no.2"], "never_published": ["v.1:no.3"`)
  expect_bad_pattern(
    journals,
    rows_of("Central", 1, "1"),
    `journal tides: "[0].never_published": appears twice`,
  )
}

test "a repeat in a later journal doesn't take the name off a mistake" with scenarios {
  journals = with_reefs(
    tides([quarterly]).replace(`"title"`, `"claim_after": "x", "title"`),
    tides([quarterly]).replace(`"title"`, `"title": "Reefs", "title"`),
  )
  expect_bad_pattern(journals, "", `journal tides: "[0].claim_after": must be a whole number`)
}

test "a missing file is reported" with scenarios {
  with_tool(() => {
    expect run_command("statements journals x")
      == CommandResult { exit_code: 2, stderr: "holdings: x: no such file or folder\n" }
  })
}

test "a reader that goes away ends the tool with 141" with scenarios {
  with_tool(() => {
    process = start_command("statements journals held")
    process.close_output()
    expect process.wait_for_exit(1m) == 141
  })
}

test "damaged input is read or refused, with no panic" (
  position: u16,
  character: Ascii,
  is_in_patterns: Bool,
) {
  patterns = if is_in_patterns {
    damaged(sample_journals, position, character)
  } else {
    sample_journals
  }

  rows = if is_in_patterns {
    sample_holdings
  } else {
    damaged(sample_holdings, position, character)
  }

  var loaded = Consortium.from_patterns(patterns) catch _ { return }
  loaded.add_holdings(rows) catch _ { return }
  _ = catalog.statements_csv(loaded)
  _ = catalog.statements_csv(loaded, by_years: true)
}

fn damaged(text: Str, position: u16, character: Ascii) -> Text {
  at = Int(position) % text.size
  "{text[..at]}{Char(character)}{text[at + 1..]}"
}
