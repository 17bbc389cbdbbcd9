"""The Python side of old_summarizer.stet."""
import summarizer
from stet import Piece


def summarize(pieces: list[Piece]) -> str:
    return summarizer.summarize([(piece.series, piece.volume, piece.number) for piece in pieces])
