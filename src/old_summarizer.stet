// The Python routine that this program replaces. old_summarizer.py answers the port by calling
// legacy/summarizer.py.
import glue

// One issue on the shelf. `number` is as it's printed on the cover, such as "3" or "7/8".
pub data Piece { series: Int, volume: Int, number: Text }

pub port OldSummarizer {
  summarize(pieces: [Piece]) readonly -> Text fails glue.LibraryError
}
