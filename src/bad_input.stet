// How a file is refused.

// Every mistake that was found in a file, so that they can all be mended at once.
pub data BadInput { problems: List<Text> }

pub const not_utf8 = "it isn't UTF-8 text; save the file as UTF-8"

pub fn on_line(line: Int, reason: Str) -> Text { "line {line}: {reason}" }
