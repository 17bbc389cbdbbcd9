"""Takes the old summarizer's place in test/consortium.py.

legacy/summarizer.py never leaves out an issue that's held, but the consortium's own code might.
This one errs both ways: it forgets every third volume, and rounds each other even one up to a
whole volume. It lists the rest exactly, but backward.
"""


def summarize(pieces):
    ranges = [
        f"ser.{series}:v.{volume}" + (f":no.{number}" if volume % 2 else "")
        for series, volume, number in reversed(pieces) if volume % 3
    ]
    return ", ".join(dict.fromkeys(ranges))
