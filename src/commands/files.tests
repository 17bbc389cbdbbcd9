// What the tests in this folder share. Each runs the real main on a simulated machine, whose files
// are called journals, held and subscribed.
import json { Json }
import server/scenarios { CommandResult, run_command, write_file }
import ../main

// These aren't the program's own types, so that the tests pin the fields' names and their defaults.
// A field that's none is left out of the file.
pub data Journal is Json {
  id: Text = "tides",
  title: Text = "Tides",
  periods: List<Period>,
  combined: List<Text>? = none,
  never_published: List<Text>? = none,
  claim_after: Int? = none,
}

pub data Period is Json {
  series: Int? = none,
  first_volume: Int,
  last_volume: Int?,
  first_year: Int,
  volumes_per_year: Int? = none,
  issues_per_volume: Int,
  numbering: Text? = none,
  first_number: Int? = none,
  combined: List<Text>? = none,
  months: List<Int>? = none,
}

// With no `last_volume`, the period is open.
pub fn Period.new(first_volume: Int, last_volume: Int?, year: Int, issues: Int) -> Period {
  Period { first_volume, last_volume, first_year: year, issues_per_volume: issues }
}

pub const quarterly = Period(1, 1, year: 1990, issues: 4)

// Its v.3 is for 2026.
pub const open_quarterly = Period(1, none, year: 2024, issues: 4)

// A series that has one issue a year, from v.1.
pub fn annual(series: Int, volumes: Int, year: Int) -> Period {
  Period { ..Period(1, volumes, year, issues: 1), series }
}

// Returns a library's rows for these numbers of each volume.
pub fn rows(
  library: Str,
  volumes: [Int],
  numbers: Str,
  series: Str = "",
  journal: Str = "tides",
) -> Text {
  volumes
    .flat_map(volume => {
      numbers.words().map(number => "{library},{journal},{series},{volume},{number}\n")
    })
    .join("")
}

pub const holdings_header = "library,journal,series,volume,number\n"
pub const subscriptions_header = "library,journal,from,to\n"

// The whole text of each file. A § in one is written as `stray_bytes`, which aren't UTF-8. By
// default that's è in Windows-1252.
pub data Files {
  journals: Text,
  held: Text = holdings_header,
  subscribed: Text = subscriptions_header,
  stray_bytes: List<u8> = [0xe8],
}

// `held` and `subscribed` are the rows, without their headers.
pub fn Files.new(journals: [Journal], held: Str = "", subscribed: Str = "") -> Files {
  Files {
    journals: json.encode(copy journals),
    held: holdings_header + held,
    subscribed: subscriptions_header + subscribed,
  }
}

const sample_journals: Str = embed "../../sample/journals.json"
const sample_holdings: Str = embed "../../sample/holdings.csv"
pub const sample = Files { journals: sample_journals, held: sample_holdings }

pub fn Files.run(self, command: Str) -> CommandResult {
  var ran = CommandResult {}
  @with_tool(() => ran = run_command(command))
  ran
}

pub fn Files.with_tool(self, scene: fn()) {
  main.with_machine(() => {
    for (name, text) in [("journals", @journals), ("held", @held), ("subscribed", @subscribed)] {
      write_file(name, text.bytes.replace("§", @stray_bytes))
    }

    scene()
  })
}

// What `statements` prints, given its rows.
pub fn statements(lines: [Text]) -> CommandResult {
  CommandResult {
    stdout: "journal,library,statement,gaps\n" + lines.map(line => "{line}\n").join(""),
  }
}

// How any command ends when it finds these problems in its input.
pub fn refused(problems: [Text]) -> CommandResult {
  CommandResult { exit_code: 2, stderr: problems.map(problem => "holdings: {problem}\n").join("") }
}

pub const commands_with_no_month: List<Text> = [
  "statements journals held",
  "statements --years journals held",
  "audit journals held",
]

// Every command refuses the files in the same words.
pub fn Files.expect_refusal(self, problems: [Text]) {
  for command in commands_with_no_month { expect @run(command) == refused(problems) }
  expect @run("claims journals held subscribed --as-of 2026-04") == refused(problems)
}

pub const not_utf8 = "it isn't UTF-8 text; save the file as UTF-8"
