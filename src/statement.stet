// A statement as the audit compares it: its text, and the issues that the text stands for.
import ./condense { condense }
import ./issues { Published }
import ./notation
import ./ranges { expand }

// `listed` says for each published issue whether the text lists it.
pub type Statement { pub readonly text: Text, pub readonly listed: List<Bool> }

pub fn Statement.parse(text: Str, published: Published) -> Statement {
  claim if succeeds {
    result.text == text and result.listed == expand(notation.parse_statement(text), published)
  }

  Statement { text, listed: expand(notation.parse_statement(text), published) }
}

// Returns the new statement for a library.
pub fn Statement.of_holdings(published: Published, held: [Bool]) -> Statement {
  require held.size == published.issues.size

  claim result.listed == held
  claim expand(notation.parse_statement(result.text), published) == held

  // So the text has no false gap and no false whole, since those ranges have none.
  claim notation.parse_statement(result.text) == condense(published, held)

  Statement { text: notation.statement_text(condense(published, held)), listed: held }
}
