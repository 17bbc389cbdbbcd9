// These tests run the real main on a simulated machine.
import server/scenarios { CommandResult, run_command, start_command, write_file }

const sample_journals: Str = embed "../sample/journals.json"
const sample_holdings: Str = embed "../sample/holdings.csv"
const sample_statements: Str = embed "../sample/statements.csv"

const header = "library,journal,series,volume,number\n"

fn with_tool(scene: fn()) {
  scenarios.run(
    main,
    autostart: false,
    files: [("journals", sample_journals), ("held", sample_holdings)],
    scene,
  )
}

test "the sample's statements" with scenarios {
  with_tool(() => {
    expect run_command("statements journals held") == CommandResult { stdout: sample_statements }
  })
}

test "a row that contradicts the pattern stops the run" with scenarios {
  with_tool(() => {
    write_file("held", "{header}Marine,estuary,,2,4\nMarine,estuary,,2,6\nMarine,harbor,,9,1\n")
    stderr = "holdings: held: line 2: v.2:no.4 isn't a published issue of estuary\n"
      + "holdings: held: line 4: v.9:no.1 isn't a published issue of harbor\n"
    expect run_command("statements journals held") == CommandResult { exit_code: 2, stderr }
  })
}

test "a mistake in a pattern names its journal" with scenarios {
  with_tool(() => {
    write_file("journals", sample_journals.replace(`"series": 2, `, ""))
    stderr = "holdings: journals: journal estuary: v.1:no.1 can't follow v.4:no.32; "
      + "list the periods in order, with a new series where the volumes start again\n"
    expect run_command("statements journals held") == CommandResult { exit_code: 2, stderr }
  })
}

test "a missing file is reported" with scenarios {
  with_tool(() => {
    expect run_command("statements journals x")
      == CommandResult { exit_code: 2, stderr: "holdings: x: no such file or folder\n" }
  })
}

test "a reader that goes away ends the tool with 141" with scenarios {
  with_tool(() => {
    process = start_command("statements journals held")
    process.close_output()
    expect process.wait_for_exit(1m) == 141
  })
}
