"""The Python side of old_summarizer.stet.

The port fails cleanly for an ordinary exception, but panics for an exit or a result that isn't
text. So those are turned into exceptions here.
"""
from stet import Piece


def summarize(pieces: list[Piece]) -> str:
    try:
        # This file is loaded before main. If the import failed then, no command could start.
        import summarizer

        statement = summarizer.summarize([(piece.series, piece.volume, piece.number) for piece in pieces])
    except (SystemExit, KeyboardInterrupt) as ending:
        raise RuntimeError(f"it stopped with {ending!r}") from ending

    if not isinstance(statement, str):
        raise TypeError(f"it returned {type(statement).__name__}, and not a statement")
    statement.encode()  # This raises if the text isn't valid Unicode.
    return statement
