// holdings statements JOURNALS HOLDINGS [--as-of YYYY-MM] [--years]
// holdings audit JOURNALS HOLDINGS [--as-of YYYY-MM]
// holdings claims JOURNALS HOLDINGS SUBSCRIPTIONS --as-of YYYY-MM
import cli
import io
import system
import ./catalog
import ./claim_list
import ./bad_input { BadInput }
import ./consortium { Consortium }
import ./months { Month }
import ./report { Report }

// Condenses the journal issues that libraries hold into catalog statements.
type Command =
  | statements(StatementInputs)  // print each library's new statement and gaps, as CSV
  | audit(AuditInputs)  // report where the old statements sent borrowers to the wrong library
  | claims(ClaimInputs)  // print the issues that each library should claim, as CSV

data StatementInputs {
  journals: cli.File,  // the publishing patterns, in JSON
  holdings: cli.File,  // the issues on the shelves, in CSV
  as_of: Month?,       // the month to answer for, which is needed if a period is open
  years: Bool,         // show whole volumes by their years, for the public list
}

data AuditInputs {
  journals: cli.File,  // the publishing patterns, in JSON
  holdings: cli.File,  // the issues on the shelves, in CSV
  as_of: Month?,       // the month to answer for, which is needed if a period is open
}

data ClaimInputs {
  journals: cli.File,       // the publishing patterns, in JSON
  holdings: cli.File,       // the issues on the shelves, in CSV
  subscriptions: cli.File,  // the months that each library subscribes for, in CSV
  as_of: Month,             // the month to answer for
}

Command is cli.Cli

StatementInputs is cli.Cli {
  journals as "JOURNALS", holdings as "HOLDINGS", as_of as "--as-of YYYY-MM"
}

AuditInputs is cli.Cli {
  journals as "JOURNALS", holdings as "HOLDINGS", as_of as "--as-of YYYY-MM"
}

ClaimInputs is cli.Cli {
  journals as "JOURNALS",
  holdings as "HOLDINGS",
  subscriptions as "SUBSCRIPTIONS",
  as_of as "--as-of YYYY-MM"
}

table Exit    | code: u8 {
  done        | 0
  misdirected | 1
  bad_input   | 2
  unfinished  | 3
}

data Failure { exit: Exit, messages: List<Text> }

fn read_bytes(file: cli.File) -> List<u8> {
  io.read(file.path()) catch e {
    fail Failure { exit: :bad_input, messages: ["{e.unquoted()}"] }
  }
}

fn refusal(file: cli.File, input: BadInput) -> Failure {
  Failure { exit: :bad_input, messages: input.problems.map(problem => "{file}: {problem}") }
}

fn load_patterns(file: cli.File, as_of: Month?) -> Consortium {
  claim if succeeds { result.has_one_spelling_each() }

  Consortium.from_patterns(read_bytes(file), as_of) catch BadInput(input) {
    fail refusal(file, input)
  }
}

fn load_shelves(journals: cli.File, holdings: cli.File, as_of: Month?) -> Consortium {
  var consortium = load_patterns(journals, as_of)
  consortium.add_holdings(read_bytes(holdings)) catch BadInput(input) {
    fail refusal(holdings, input)
  }

  consortium
}

// The bad rows of both CSV files are listed together.
fn ClaimInputs.load(self) -> Consortium {
  claim if succeeds { result.has_one_spelling_each() }

  var consortium = load_patterns(@journals, @as_of), messages = List<Text>()
  consortium.add_holdings(read_bytes(@holdings)) catch BadInput(input) {
    messages += refusal(@holdings, input).messages
  }

  consortium.add_subscriptions(read_bytes(@subscriptions)) catch BadInput(input) {
    messages += refusal(@subscriptions, input).messages
  }

  if not messages.is_empty() { fail Failure { exit: :bad_input, messages } }
  consortium
}

fn print(text: Str) {
  io.with_stdout(add => add(text)) catch e {
    fail Failure { exit: :unfinished, messages: ["the output is incomplete: {e}"] }
  }
}

fn run(command: Command) -> Exit {
  match command {
    :statements(inputs) => {
      loaded = load_shelves(inputs.journals, inputs.holdings, inputs.as_of)
      print(catalog.statements_csv(loaded, by_years: inputs.years))
      :done
    }
    :audit(inputs) => {
      loaded = load_shelves(inputs.journals, inputs.holdings, inputs.as_of)
      audited = Report.of(loaded, inputs.as_of) catch e {
        fail Failure { exit: :unfinished, messages: ["{e.journal} at {e.library}: {e.reason}"] }
      }

      print(audited.text())
      if audited.has_findings() { :misdirected } else { :done }
    }
    :claims(inputs) => {
      print(claim_list.claims_csv(inputs.load(), inputs.as_of))
      :done
    }
  }
}

fn main() -> u8 {
  command = cli.read<Command>("holdings") catch e { return cli.report(e) }
  exit = run(command) catch failure {
    for message in failure.messages { Log.line("holdings: {system.unquoted_line(message)}") }
    failure.exit
  }

  exit.code
}
