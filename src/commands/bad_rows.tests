// How the bad rows of the holdings and the subscriptions are refused.
import server/scenarios
import ./files {
  Files, Journal, holdings_header, not_utf8, open_quarterly, quarterly, refused, rows, sample,
}

const tides = Journal { periods: [quarterly] }
const open_tides = Journal { periods: [open_quarterly] }

const claims = "claims journals held subscribed"

test "a row that contradicts the pattern stops the run" with scenarios {
  held = holdings_header
    + rows("Marine", [2], "4 6", journal: "estuary")
    + rows("Marine", [9], "1", journal: "harbor")
  Files { ..sample, held }.expect_refusal([
    "held: line 2: v.2:no.4 isn't a published issue of estuary",
    "held: line 4: v.9:no.1 isn't a published issue of harbor",
  ])
}

test "a row beyond the year after --as-of is refused" with scenarios {
  held = rows("Central", [4], "4") + rows("Central", [5], "1")
  expect Files([open_tides], held).run("statements journals held --as-of 2026-12")
    == refused(["held: line 3: v.5:no.1 isn't a published issue of tides"])
}

test "ditto marks are refused, and don't swallow the rows between them" with scenarios {
  held = """
    library,journal,series,volume,number,note
    Central,tides,,1,1,bound
    Central,tides,,1,2,"
    Central,tides,,1,3,"
    Central,tides,,1,4,
    """
  Files { ..Files([tides]), held }.expect_refusal([
    "held: line 3: a quote isn't closed on this line",
    "held: line 4: a quote isn't closed on this line",
  ])
}

test "a library's name in other capitals is refused, and leaves no false gap" with scenarios {
  held = rows("Central", [1], "1 2") + rows("central", [1], "3") + rows("Central", [1], "4")
  Files([tides], held).expect_refusal([
    `held: line 4: library "central" is spelled "Central" on line 2; `
      + "make the capitals and the white space the same",
  ])
}

test "a subscriber's spelling is compared with the holdings, even if those have a bad row"
    with scenarios {
  is_row_bad = each(false, true)
  held = rows("Central", [1], if is_row_bad { "1 5" } else { "1" })
  var problems = List<Text>()
  if is_row_bad {
    problems.push("held: line 3: v.1:no.5 isn't a published issue of tides")
  }

  problems.push(
    `subscribed: line 2: library "central" is spelled "Central" on line 2 of the holdings; `
      + "make the capitals and the white space the same"
  )

  expect Files([open_tides], held, "central,tides,2024-01,\n").run("{claims} --as-of 2026-04")
    == refused(problems)
}

test "claims lists the bad rows of both files" with scenarios {
  subscribed = "Central,tides,1990-01,\nMarine,tides,1990-06,1990-05\n"
  expect Files([tides], rows("Central", [9], "1"), subscribed).run("{claims} --as-of 1991-01")
    == refused([
      "held: line 2: v.9:no.1 isn't a published issue of tides",
      "subscribed: line 3: to is 1990-05, which is before from",
    ])
}

test "a file that can't be opened hides the other's bad rows" with scenarios {
  input = Files([tides], rows("Central", [9], "1"), "Marine,tides,1990-06,1990-05\n")
  expect input.run("claims journals {each("held x", "x subscribed")} --as-of 1991-01")
    == refused(["x: no such file or folder"])
}

test "a line that isn't UTF-8 is listed, and doesn't hide the other file's bad rows"
    with scenarios {
  input = Files([tides], rows("Central", [9], "1"), "Biblioth§que,tides,1990-01,\n")
  expect input.run("{claims} --as-of 1995-10") == refused([
    "held: line 2: v.9:no.1 isn't a published issue of tides",
    "subscribed: line 2: {not_utf8}",
  ])
}

// A line that serves for either CSV file. § stands for some bytes that aren't UTF-8.
table Line       | text: Str                               | problem: Str {
  good           | "Bibliothèque,tides,,1,1,1990-01,,worn" | ""
  blank          | ""                                      | ""
  undeclared     | "Central,tydes,,1,1,1990-01,,"          | `journal "tydes" has no pattern`
  ditto          | `Central,tides,,1,1,1990-01,,"`         | "a quote isn't closed on this line"
  in_name        | "Biblioth§que,tides,,1,1,1990-01,,"     | not_utf8
  at_start       | "§,tides,,1,1,1990-01,,"                | not_utf8
  in_note        | "Central,tides,,1,1,1990-01,,§"         | not_utf8
  in_quotes      | `Central,tides,,1,1,1990-01,,"§"`       | not_utf8
  in_open_quote  | `Central,tides,,1,1,1990-01,,"§`        | not_utf8
  after_a_return | "Central,tides,,1,1,1990-01,,\r§"       | not_utf8
  alone          | "§"                                     | not_utf8
}

// These are a letter and a space in Windows-1252, a character that's cut off, an overlong comma,
// half of a surrogate pair, and the mark that UTF-16 starts with.
const stray_bytes: List<List<u8>> = [
  [0xe8],
  [0xa0],
  [0xe2, 0x82],
  [0xc0, 0xac],
  [0xed, 0xa0, 0x80],
  [0xff, 0xfe],
]

data Sheet { starts_blank: Bool, has_bad_header: Bool, lines: List<Line>, has_returns: Bool }

// Returns the file's text, and what has to be said of it under this name.
fn Sheet.written_as(self, name: Str) -> (Text, List<Text>) {
  var lines: List<Text> = if @starts_blank { [""] } else { [] }
  note = if @has_bad_header { "r§f" } else { "réf" }
  lines.push("library,journal,series,volume,number,from,to,{note}")
  bad_header = "{name}: line {lines.size}: {not_utf8}"
  var bad_rows = List<Text>()
  for line in @lines {
    lines.push(line.text)
    if line.problem != "" { bad_rows.push("{name}: line {lines.size}: {line.problem}") }
  }

  text = lines.join(if @has_returns { "\r\n" } else { "\n" })
  (text, if @has_bad_header { [bad_header] } else { bad_rows })
}

test "exactly the bad lines of both files are listed, whatever bytes they have" (
  holdings: Sheet,
  subscriptions: Sheet,
  pick: u8,
) with scenarios {
  (held, of_holdings) = holdings.written_as("held")
  (subscribed, of_subscriptions) = subscriptions.written_as("subscribed")
  stray = stray_bytes[Int(pick) % stray_bytes.size]
  input = Files { ..Files([tides]), held, subscribed, stray_bytes: stray }
  for (command, problems) in [
    ("statements journals held", of_holdings),
    ("{claims} --as-of 1995-10", of_holdings + of_subscriptions),
  ] {
    ran = input.run(command)
    expect if problems.is_empty() {
      ran.exit_code == 0 and ran.stderr == ""
    } else {
      ran == refused(problems)
    }
  }
}
