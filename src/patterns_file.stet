// Reads the JSON of the patterns. Whether they make sense is for patterns.stet to say.
import json
import ./bad_input { BadInput, not_utf8, on_line }
import ./patterns { Pattern }

pub fn parse(patterns_json: [u8]) -> List<Pattern> {
  if patterns_json.find_invalid_utf8() is some(at) {
    line = 1 + patterns_json[..at].count(byte => byte == '\n')
    fail BadInput { problems: [on_line(line, not_utf8)] }
  }

  json.decode_strict<List<Pattern>>(patterns_json) catch e {
    fail BadInput { problems: [json_problem(e, patterns_json)] }
  }
}

// A field that can't be read is refused along with its journal's name. The error's path is then
// such as [0].periods[1].last_volume.
fn json_problem(error: json.Error, patterns_json: [u8]) -> Text {
  if id_at(error.path, patterns_json) is some(id) { "journal {id}: {error}" } else { "{error}" }
}

// This takes any JSON, so that no mistake hides the name. Of two ids, it gives the first.
fn id_at(path: Str, patterns_json: [u8]) -> Text? {
  position = try path.trim_prefix("[").cut(']').0.to_int()
  options = json.Options { allow_duplicates: true, keep_deeper_raw: true }
  patterns = json.parse_with(patterns_json, options) catch _ { return none }
  fields = patterns.root().item(position).entries() catch _ { return none }
  id = try fields.first_where(field => field.name == "id")
  Text(try id.value.as_text())
}
