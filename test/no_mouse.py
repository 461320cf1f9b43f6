#!/usr/bin/env python3
# Whatever a tooltip tells someone with a mouse can be read with a keyboard alone.
from support.chromium import open_site
from support.typist import Typist

TIPS_THAT_TAB_MISSES = """
    [...document.querySelectorAll('[data-tip]')].filter(it => it.tabIndex < 0).map(it => it.dataset.tip)
"""


def read_by_keyboard(tab):
    """Tabs all round the page, opens what's folded away, and returns the text that then shows."""
    for _ in range(20):
        tab.press("Tab")
        if tab.evaluate("document.activeElement.matches('details:not([open]) > summary')"):
            tab.press(" ")
    return tab.evaluate("document.body.innerText").lower()


with open_site() as tab:
    typist = Typist(tab)
    for false_start in [[], ["1", "Backspace"]]:
        line = tab.evaluate("original.textContent")
        typist.type([*false_start, *line, " "])

    for report in range(tab.evaluate("document.querySelectorAll('[role=tab]').length")):
        tab.evaluate(f"document.querySelectorAll('[role=tab]')[{report}].click()")
        text = read_by_keyboard(tab)
        tips = tab.evaluate(TIPS_THAT_TAB_MISSES)
        unread = [tip for tip in tips if tip.lower() not in text]
        assert tips and not unread, unread

    assert f"{line[:2]}: 100 ms" in read_by_keyboard(tab), "the first move's time can't be read"
