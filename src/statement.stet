// A statement as the catalog shows it, along with the issues that its text stands for.
import ./condense { condense }
import ./issues { Published }
import ./notation
import ./ranges { expand }

// `listed` says for each published issue whether the text lists it.
pub type Statement { pub readonly text: Text, pub readonly listed: List<Bool> }

pub fn Statement.parse(text: Str, published: Published) -> Statement {
  claim if succeeds {
    result.text == text and result.listed == expand(notation.parse_statement(text), published)
  }

  Statement { text, listed: expand(notation.parse_statement(text), published) }
}

// Returns the new statement for a library. Its ranges are proved exact but the notation isn't, so
// the text is expanded again on every call.
pub fn Statement.of_holdings(published: Published, held: [Bool]) -> Statement {
  require held.size == published.issues.size

  claim result.listed == held
  claim expand(notation.parse_statement(result.text), published) == held

  text = notation.statement_text(condense(published, held))
  statement = Statement.parse(text, published) catch _ { panic("a new statement can be read") }
  if statement.listed != held { panic("a new statement expands to the issues that are held") }
  statement
}
