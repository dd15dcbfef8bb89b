"""Matches that between them show every part of the page."""


def treat(name, progress_die, soreness_die):
    return lambda progress, soreness: {"roll": {
        "treat": name,
        "progress_face": progress_die.index(progress),
        "soreness_face": soreness_die.index(soreness),
    }}


wiggle = treat("wiggle", [1, 1, 1, 1, 2, 2], [-2, -1, -1, -1, 0, 0])
apple = treat("apple", [2, 2, 3, 3, 4, 5], [0, 0, 1, 1, 1, 2])
toffee = treat("toffee", [1, 2, 4, 6, 7, 8], [0, 1, 2, 2, 3, 4])

SHORT_RACE = [toffee(8, 0), wiggle(1, 0), toffee(8, 2), apple(3, 2), toffee(8, 0)]
OUCH = [toffee(8, 3), apple(2, 0), toffee(8, 0), toffee(1, 4), toffee(4, 0), toffee(2, 4)]
REDOUBLES = ["double", "accept", wiggle(1, 0)] * 5 + ["double"]
CONCEDED = ["double", "concede"]

# Juno's second turn is too close to call, and her third is a double that Sam should accept.
CLOSE_CALLS = [toffee(6, 1), apple(4, 2), apple(3, 0), apple(2, 0), "double", "concede"]

# Its chart has turns with two digits.
LONG_RACE = [wiggle(1, 0)] * 24 + ["double", "accept", toffee(8, 0), wiggle(1, 0), toffee(4, 0)]


def every_screen(tab, **names):
    """Brings up each screen in turn, and yields its name."""
    tab.open_match([], **names)
    yield "the first screen"
    tab.click("Rules")
    yield "the rules"

    tab.open_match([OUCH], **names)
    yield "an ouch, and risky treats"
    tab.open_match([OUCH + [wiggle(1, 0), "rest"]], **names)
    yield "a turn that was sat out"
    tab.open_match([REDOUBLES], **names)
    yield "an offer of 64"
    tab.open_match([CONCEDED, [wiggle(1, 0)] + CONCEDED, [toffee(6, 0), wiggle(1, 0)]], **names)
    tab.click("Ask the coach")
    yield "a tip with a warning"

    tab.open_match([SHORT_RACE], **names)
    yield "a tooth that's out"
    tab.click("Coach’s review")
    yield "the review of a short race"
    tab.click("Back to the match")
    tab.click("New match")
    yield "the first screen, during a match"

    tab.open_match([CLOSE_CALLS], **names)
    yield "the coach's word on a wrong answer"
    tab.click("Coach’s review")
    yield "the review of close calls"

    tab.open_match([LONG_RACE], race_count=1, **names)
    tab.click("Coach’s review")
    tab.click("Every move")
    yield "the review of a long race"
    tab.click("Rematch")
    yield "the question before a rematch"

    tab.open_match([REDOUBLES + ["concede"]] + [CONCEDED] * 6, race_count=7, **names)
    yield "the end of seven races"
    tab.click("Coach’s review")
    tab.click("Every move")
    yield "the review of seven races"

    tab.open_match([[toffee(8, 0), wiggle(1, 0)] + CONCEDED], target=3, **names)
    tab.click("Show the odds")
    yield "both chances in a match to a target"
    tab.click("Show the odds")
    tab.click("Coach’s review")
    yield "the review of a match to a target"
