// holdings statements JOURNALS HOLDINGS [--as-of YYYY-MM]
// holdings audit JOURNALS HOLDINGS [--as-of YYYY-MM]
import cli
import io
import system
import ./catalog
import ./consortium { BadInput, Consortium }
import ./months { Month }
import ./report { Report }

// Condenses the journal issues that libraries hold into catalog statements.
type Command =
  | statements(Inputs)  // print each library's new statement and gaps, as CSV
  | audit(Inputs)       // report where the old statements sent borrowers to the wrong library

data Inputs {
  journals: cli.File,  // the publishing patterns, in JSON
  holdings: cli.File,  // the issues on the shelves, in CSV
  as_of: Month?,       // the month to answer for, which is needed if a period is open
}

Command is cli.Cli

Inputs is cli.Cli {
  journals as "JOURNALS", holdings as "HOLDINGS", as_of as "--as-of YYYY-MM"
}

table Exit    | code: u8 {
  done        | 0
  misdirected | 1
  bad_input   | 2
  unfinished  | 3
}

data Failure { exit: Exit, messages: List<Text> }

fn read_text(file: cli.File) -> Text {
  io.read_text(file.path()) catch e {
    fail Failure { exit: :bad_input, messages: ["{e.unquoted()}"] }
  }
}

fn refusal(file: cli.File, input: BadInput) -> Failure {
  Failure { exit: :bad_input, messages: input.problems.map(problem => "{file}: {problem}") }
}

fn Inputs.load(self) -> Consortium {
  var consortium = Consortium.from_patterns(read_text(@journals), @as_of) catch BadInput(input) {
    fail refusal(@journals, input)
  }

  consortium.add_holdings(read_text(@holdings)) catch BadInput(input) {
    fail refusal(@holdings, input)
  }

  consortium
}

fn print(text: Str) {
  io.with_stdout(add => add(text)) catch e {
    fail Failure { exit: :unfinished, messages: ["the output is incomplete: {e}"] }
  }
}

fn run(command: Command) -> Exit {
  match command {
    :statements(inputs) => {
      print(catalog.statements_csv(inputs.load()))
      :done
    }
    :audit(inputs) => {
      loaded = inputs.load()
      audited = Report.of(loaded, inputs.as_of) catch e {
        fail Failure { exit: :unfinished, messages: ["{e.journal} at {e.library}: {e.reason}"] }
      }

      print(audited.text())
      if audited.has_findings() { :misdirected } else { :done }
    }
  }
}

fn main() -> u8 {
  command = cli.read<Command>("holdings") catch e { return cli.report(e) }
  exit = run(command) catch failure {
    for message in failure.messages { Log.line("holdings: {system.unquoted_line(message)}") }
    failure.exit
  }

  exit.code
}
