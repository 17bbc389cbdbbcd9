// The command line, and how the program ends. What each command prints is tested in commands/.
import server/scenarios { start_command }
import ./commands/files { refused, sample }

// Runs a scene on a simulated machine that has the real main.
pub fn with_machine(scene: fn()) { scenarios.run(main, autostart: false, scene) }

test "--as-of has to be a month" with scenarios {
  ran = sample.run("{each("statements", "audit")} journals held --as-of 2026-13")
  expect ran.exit_code == 2 and ran.stdout == ""
  expect ran.stderr.contains("--as-of") and ran.stderr.contains("YYYY-MM")
}

test "claims need --as-of, even if no period is open" with scenarios {
  ran = sample.run("claims journals held subscribed")
  expect ran.exit_code == 2 and ran.stdout == "" and ran.stderr.contains("--as-of")
}

test "the commands for staff refuse --years" with scenarios {
  command = each("audit journals held", "claims journals held subscribed --as-of 2026-08")
  expect sample.run("{command} --years") == refused(["unknown option --years (see --help)"])
}

test "--years takes no value" with scenarios {
  ran = sample.run("statements journals held {each("--years=1990", "--years 1990")}")
  expect ran.exit_code == 2 and ran.stdout == ""
}

test "a missing file is reported" with scenarios {
  expect sample.run("statements journals x") == refused(["x: no such file or folder"])
}

test "a reader that goes away ends the tool with 141" with scenarios {
  sample.with_tool(() => {
    process = start_command("statements journals held")
    process.close_output()
    expect process.wait_for_exit(1m) == 141
  })
}

test "damaged input is read or refused, with no panic" (
  position: u16,
  character: Ascii,
  is_in_patterns: Bool,
) {
  patterns = if is_in_patterns {
    damaged(sample.journals, position, character)
  } else {
    sample.journals
  }

  rows = if is_in_patterns { sample.held } else { damaged(sample.held, position, character) }

  var loaded = Consortium.from_patterns(patterns) catch _ { return }
  loaded.add_holdings(rows) catch _ { return }
  _ = catalog.statements_csv(loaded)
  _ = catalog.statements_csv(loaded, by_years: true)
}

fn damaged(text: Str, position: u16, character: Ascii) -> Text {
  at = Int(position) % text.size
  "{text[..at]}{Char(character)}{text[at + 1..]}"
}
