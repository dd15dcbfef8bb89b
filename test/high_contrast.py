#!/usr/bin/env python3
"""In a light or a dark high-contrast theme, the page's marks show, and can be told apart."""
from itertools import combinations

from driver.browser import open_tab
from driver.screens import SHORT_RACE

# The luminance of each theme's background.
THEMES = {"light": 1.0, "dark": 0.0}

faults = []


def stand_apart(one, other):
    """A contrast of 3 to 1 is the least that WCAG allows for a mark."""
    return max(one, other) + 0.05 >= 3 * (min(one, other) + 0.05)


def changed_pixels(one, other):
    return sum(stand_apart(*pair) for rows in zip(one, other) for pair in zip(*rows))


def pictures(tab, selector):
    count = tab.run("selector => document.querySelectorAll(selector).length", selector)
    return [tab.picture(f"document.querySelectorAll('{selector}')[{i}]") for i in range(count)]


def check_short_race(tab, theme):
    def expect(what, found, right):
        if found != right:
            faults.append(f"{theme}, {what}: {found}, and not {right}")

    def filled(picture, *shares):
        middle = picture[len(picture) // 2]
        return [stand_apart(middle[int(share * len(middle))], THEMES[theme]) for share in shares]

    tab.set_display(contrast=theme, is_motion_reduced=True)
    tab.open_match([SHORT_RACE])
    expect("the pips", [filled(pip, 0.5)[0] for pip in pictures(tab, ".pips span")],
           [True, True, False, False, False] * 2)
    expect("the tracks", [filled(track, 0.1, 0.52, 0.9) for track in pictures(tab, ".squares")],
           [[True, True, True], [True, False, False]])

    tab.click("Coach’s review")
    expect("the bars", [filled(bar, 0.05, 0.25, 0.5) for bar in pictures(tab, ".bar")],
           [[True, True, False], [True, False, False]])
    key = pictures(tab, "figcaption .advice")
    expect("the pairs in the key that differ",
           sum(changed_pixels(*pair) >= 30 for pair in combinations(key, 2)), 10)
    expect("the entries that Juno's turns look like", tab.run("""() => {
      const paint = element => {
        const { background, border, boxShadow } = getComputedStyle(element)
        return background + border + boxShadow
      }
      const key = [...document.querySelectorAll('figcaption .advice')]
      return [...document.querySelectorAll('.strip.left .advice')].map(turn =>
        key.filter(entry => paint(entry) == paint(turn)).map(entry => entry.parentNode.textContent))
    }"""), [["Too early"]] + [["Double: the other should concede"]] * 2)

    # The line has to stand out from whatever it's drawn over, for all of its 3 pixels.
    [with_line] = pictures(tab, ".plot")
    tab.run("() => { document.querySelector('polyline').style.visibility = 'hidden' }")
    [without] = pictures(tab, ".plot")
    expect("whether the line shows", changed_pixels(with_line, without) > 2 * len(without[0]), True)


with open_tab() as tab:
    for theme in THEMES:
        check_short_race(tab, theme)

assert not faults, "\n".join(["", *faults])
