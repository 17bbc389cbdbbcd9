"""The consortium's older holdings summarizer.

It knows nothing of a journal's publishing pattern. Don't mend its two assumptions: the audit runs
it to find out what the catalog has been telling borrowers.
"""

ISSUES_A_YEAR = 12  # A volume is taken to be one year.
SMALL_GAP = 2  # Up to this many missing issues in a row don't break a range.


def summarize(pieces):
    """Returns the statement for (series, volume, number) pieces, such as (1, 4, "7/8")."""
    issues = sorted({
        (series, volume, int(part))
        for series, volume, number in pieces
        for part in number.split("/")
    })

    runs = []
    for issue in issues:
        if runs and _continues(runs[-1][1], issue):
            runs[-1][1] = issue
        else:
            runs.append([issue, issue])
    return ", ".join(_range_text(first, last) for first, last in runs)


def _continues(previous, issue):
    previous_series, previous_volume, previous_number = previous
    series, volume, number = issue
    missing = (volume - previous_volume) * ISSUES_A_YEAR + number - previous_number - 1
    return series == previous_series and missing <= SMALL_GAP


def _range_text(first, last):
    series, first_volume, first_number = first
    _, last_volume, last_number = last
    prefix = "" if series == 1 else f"ser.{series}:"
    start, end = f"{prefix}v.{first_volume}", f"{prefix}v.{last_volume}"
    opens_year, closes_year = first_number == 1, last_number >= ISSUES_A_YEAR

    if first_volume != last_volume:
        start += "" if opens_year else f":no.{first_number}"
        end += "" if closes_year else f":no.{last_number}"
        return f"{start}-{end}"
    if opens_year and closes_year:
        return start
    if first_number == last_number:
        return f"{start}:no.{first_number}"
    return f"{start}:no.{first_number}-{last_number}"
