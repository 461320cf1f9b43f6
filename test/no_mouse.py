#!/usr/bin/env python3
# Whatever a tooltip tells someone with a mouse can be read with a keyboard alone.
from support.chromium import open_site
from support.typist import Typist


def read_by_keyboard(tab):
    """Tabs all round the page, opens what's folded away, and returns the text that then shows."""
    for _ in range(20):
        tab.press("Tab")
        if tab.evaluate("document.activeElement.matches('details:not([open]) > summary')"):
            tab.press(" ")
    return tab.evaluate("document.body.innerText").lower()


with open_site() as tab:
    typist = Typist(tab)
    for false_start in [[], ["1", "Backspace"]]:
        line = tab.evaluate("original.textContent")
        typist.type([*false_start, *line, " "])

    assert f"{line[:2]}: 100 ms" in read_by_keyboard(tab), "the first move's time can't be read"
