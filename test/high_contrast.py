#!/usr/bin/env python3
"""In a light or a dark high-contrast theme, the page's marks show, and can be told apart."""
from itertools import combinations

from driver.browser import open_tab
from driver.screens import SHORT_RACE, every_screen

# The luminance of each theme's background.
THEMES = {"light": 1.0, "dark": 0.0}

faults = []


def stand_apart(one, other):
    """A contrast of 3 to 1 is the least that WCAG allows for a mark."""
    return max(one, other) + 0.05 >= 3 * (min(one, other) + 0.05)


def changed_pixels(one, other):
    return sum(stand_apart(*pair) for rows in zip(one, other) for pair in zip(*rows))


def pictures(tab, selector):
    count = tab.run("selector => document.querySelectorAll(selector).length", selector)
    return [tab.picture(f"document.querySelectorAll('{selector}')[{i}]") for i in range(count)]


def check_short_race(tab, theme):
    def expect(what, found, right):
        if found != right:
            faults.append(f"{theme}, {what}: {found}, and not {right}")

    def filled(picture, *shares):
        middle = picture[len(picture) // 2]
        return [stand_apart(middle[int(share * len(middle))], THEMES[theme]) for share in shares]

    tab.set_display(contrast=theme, is_motion_reduced=True)
    tab.open_match([SHORT_RACE])
    expect("the pips", [filled(pip, 0.5)[0] for pip in pictures(tab, ".pips span")],
           [True, True, False, False, False] * 2)
    expect("the tracks", [filled(track, 0.1, 0.52, 0.9) for track in pictures(tab, ".squares")],
           [[True, True, True], [True, False, False]])

    tab.click("Coach’s review")
    expect("the bars", [filled(bar, 0.05, 0.25, 0.5) for bar in pictures(tab, ".bar")],
           [[True, True, False], [True, False, False]])
    key = pictures(tab, "figcaption .advice")
    expect("the pairs in the key that differ",
           sum(changed_pixels(*pair) >= 30 for pair in combinations(key, 2)), 10)
    expect("the entries that Juno's turns look like", tab.run("""() => {
      const paint = element => {
        const { background, border, boxShadow } = getComputedStyle(element)
        return background + border + boxShadow
      }
      const key = [...document.querySelectorAll('figcaption .advice')]
      return [...document.querySelectorAll('.strip.left .advice')].map(turn =>
        key.filter(entry => paint(entry) == paint(turn)).map(entry => entry.parentNode.textContent))
    }"""), [["Too early"]] + [["Double: the other should concede"]] * 2)

    # The line has to stand out from whatever it's drawn over, for all of its 3 pixels.
    [with_line] = pictures(tab, ".plot")
    tab.run("() => { document.querySelector('polyline').style.visibility = 'hidden' }")
    [without] = pictures(tab, ".plot")
    expect("whether the line shows", changed_pixels(with_line, without) > 2 * len(without[0]), True)


# These classes only dress a button, or repeat as a color what the element's words say. "wait" is
# the empty box, which the chart's other calls have to differ from.
MAY_FADE = ["gold", "ghost", "plain", "danger", "left", "right", "good", "bad", "early", "late", "wait"]

# Lists all that this screen tells by paint, in its usual colors, each with a way to take it out.
FIND_SIGNS = """may_fade => {
  const paint = element => {
    const { background, borderStyle, boxShadow } = getComputedStyle(element)
    return background + borderStyle + boxShadow
  }
  window.signs = []
  const screen = document.querySelector('dialog[open]') ?? document.querySelector('main')
  for (const element of screen.querySelectorAll(':not(.art, .art *, .icon *)')) {
    const [style, box] = [getComputedStyle(element), element.getBoundingClientRect()]
    const is_dimmed = element.closest('[aria-disabled=true]')
    if (is_dimmed || !element.checkVisibility() || box.width * box.height < 20) continue
    const name = (element.classList.length ? [element] : [element.parentNode, element])
      .map(it => [it.localName, ...it.classList].join('.')).join(' > ')

    // A mark has no words, but has a fill or a line. Its children stay when it's hidden.
    const has_fill = style.backgroundImage != 'none' || style.backgroundColor != 'rgba(0, 0, 0, 0)'
    const is_line = element instanceof SVGGeometryElement && style.stroke != 'none'
    if (!element.textContent && (has_fill || is_line)) {
      signs.push({ name, element, toggle: is_shown => {
        element.style.visibility = is_shown ? '' : 'hidden'
        for (const child of element.children) child.style.visibility = 'visible'
      } })
    }

    // A state is a class that changes an element's paint, but not its size.
    for (const state of [...element.classList].filter(it => !may_fade.includes(it))) {
      const [classes, usual] = [element.getAttribute('class'), paint(element)]
      const toggle = is_shown =>
        is_shown ? element.setAttribute('class', classes) : element.classList.remove(state)
      toggle(false)
      const { width, height } = element.getBoundingClientRect()
      if (paint(element) != usual && width == box.width && height == box.height) {
        const is_as_usual = () => paint(element) == usual
        signs.push({ name: `"${state}" on ${name}`, element, toggle, is_as_usual })
      }
      toggle(true)
    }
  }
  return signs.map(sign => sign.name)
}"""

# The theme sees to it that words can be read, except in an element that keeps its own colors.
FIND_OWN_COLORS = """() => {
  const screen = document.querySelector('dialog[open]') ?? document.querySelector('main')
  window.words = [...screen.querySelectorAll('*')].filter(element =>
    getComputedStyle(element).forcedColorAdjust == 'none'
      && !element.closest('[aria-disabled=true]') && element.checkVisibility()
      && [...element.childNodes].some(node => node.nodeType == Node.TEXT_NODE && node.data.trim()))
  return words.map(element => [element.localName, ...element.classList].join('.'))
}"""


def shows_sign(tab, i):
    # A state that keeps its usual fill tells what it tells others, even if that's only by its hue.
    if tab.run("i => signs[i].is_as_usual?.()", i):
        return True
    shown = tab.picture(f"signs[{i}].element")
    tab.run("i => signs[i].toggle(false)", i)
    hidden = tab.picture(f"signs[{i}].element")
    tab.run("i => signs[i].toggle(true)", i)
    return changed_pixels(shown, hidden) >= 10


def shows_words(tab, i):
    shown = tab.picture(f"words[{i}]")
    tab.run("i => { words[i].style.webkitTextFillColor = 'transparent' }", i)
    hidden = tab.picture(f"words[{i}]")
    tab.run("i => { words[i].style.webkitTextFillColor = '' }", i)
    return changed_pixels(shown, hidden) >= 5


def check_every_screen(tab):
    """Taking out any sign, or any words, has to make a difference that's plain in both themes."""
    seen = set()
    tab.set_display(is_motion_reduced=True)
    for screen in every_screen(tab):
        signs = tab.run(FIND_SIGNS, MAY_FADE)
        for theme in THEMES:
            tab.set_display(contrast=theme, is_motion_reduced=True)
            words = [f"the text of {name}" for name in tab.run(FIND_OWN_COLORS)]
            for names, shows in [(signs, shows_sign), (words, shows_words)]:
                for i, name in enumerate(names):
                    if (theme, name) not in seen and not shows(tab, i):
                        faults.append(f"{theme}, {screen}: {name} can't be seen")
                    seen.add((theme, name))
        tab.set_display(is_motion_reduced=True)


with open_tab() as tab:
    for theme in THEMES:
        check_short_race(tab, theme)
    check_every_screen(tab)

assert not faults, "\n".join(["", *faults])
