#!/usr/bin/env python3
"""With reduced motion, nothing moves, and each screen is as others see it once it has settled."""
from driver.browser import open_tab
from driver.screens import every_screen

# Returns each element's name and all of its styles, apart from those that say how it moves.
# They're sorted, since Chromium lists custom properties in an order that varies.
STYLES = """() => [...document.querySelectorAll('body *')].map(element => {
  const style = getComputedStyle(element)
  const names = [...style].filter(name => !/^(animation|transition|scroll-behavior)/.test(name))
  const values = names.sort().map(name => style.getPropertyValue(name))
  return [`${element.localName}.${[...element.classList].join('.')}`, values.join()]
})"""

MOVING = "() => document.getAnimations().filter(it => it.playState != 'finished').length"

with open_tab() as tab:
    settled = {}
    for screen in every_screen(tab):
        tab.end_movement()
        settled[screen] = tab.run(STYLES)

    faults = []
    tab.set_display(is_motion_reduced=True)
    for screen in every_screen(tab):
        if tab.run(MOVING):
            faults.append(f"{screen}: something moves")
        for still, usual in zip(tab.run(STYLES), settled[screen], strict=True):
            if still != usual:
                faults.append(f"{screen}: {still[0]} isn't as others see it")

assert not faults, "\n".join(["", *faults])
