// There's no list of the libraries, so a slip in a name would make a second library. This finds the
// slips in capitals and white space.
import unicode
import ./csv_file { BadRow }

pub type File = holdings | subscriptions

data Spelling { name: Text, file: File, line: Int }

// `seen` has every name so far, so that each is only looked into once.
pub type Spellings { seen: Set<Text>, first_by_key: Map<Text, Spelling> }

pub fn Spellings.new() -> Spellings { Spellings { seen: Set(), first_by_key: Map() } }

// Names have the same key if they differ only in capitals or white space.
pub fn key(name: Str) -> Text {
  var joined = ""
  for character in name.chars {
    is_zero_width_space = character is '\u{200b}' | '\u{2060}' | '\u{feff}'
    if not character.is_space() and not is_zero_width_space { joined.push_char(character) }
  }

  unicode.name_key(joined)
}

pub spec fn Spellings.has(self, name: Str) -> Bool { @seen.has(name) }

pub spec fn Spellings.agree(self) -> Bool {
  every name in @seen {
    @first_by_key.get(key(name)) is some(first) and first.name == name
  }
}

// Fails for a new way to spell an earlier name. The later rows that are spelled that way pass.
pub fn Spellings.add(edit self, name: Str, file: File, line: Int) {
  claim every other: Text { @has(other) == ((old self).has(other) or other == name) }
  claim if succeeds and (old self).agree() { @agree() }

  if @seen.has(name) { return }

  @seen.add(name)
  spelling = Spelling { name, file, line }
  first = @first_by_key.get_or_insert(key(name), spelling)
  if first.name != name { fail respelled(spelling, first) }
}

fn respelled(again: Spelling, first: Spelling) -> BadRow {
  file = if first.file == again.file { "" } else { " of the {first.file.name}" }
  reason = "library \"{again.name}\" is spelled \"{first.name}\" on line {first.line}{file}; "
    + "make the capitals and the white space the same"
  BadRow { reason }
}
