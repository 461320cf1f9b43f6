#!/usr/bin/env python3
# Leaving the page in the middle of a word, for too short a time to be a pause. A page test can only
# hide the tab, which blurs the window too, so it passes as long as the page notices either.
from support.chromium import open_site
from support.typist import Typist


def stay(tab):
    pass


def blur_window(tab):
    tab.evaluate("window.dispatchEvent(new FocusEvent('blur'))")


def hide_tab(tab):
    for state in ["hidden", "visible"]:
        tab.evaluate(f"""
            Object.defineProperty(document, 'visibilityState', {{ value: '{state}', configurable: true }})
            document.dispatchEvent(new Event('visibilitychange', {{ bubbles: true }}))
        """)


def leave_and_go_back(tab):
    for name in ["pagehide", "pageshow"]:
        tab.evaluate(f"window.dispatchEvent(new PageTransitionEvent('{name}', {{ persisted: true }}))")


# A phone's keyboard can do this with no key or click. It counts as looking away.
def move_cursor(tab):
    tab.evaluate("typing.setSelectionRange(0, 0)")


# Here the events are Chromium's own.
def visit_another_tab(tab):
    tab.call("Emulation.setFocusEmulationEnabled", enabled=False)
    tab.call("Target.createTarget", url="about:blank")
    tab.expect("document.visibilityState", "hidden")
    tab.call("Page.bringToFront")
    tab.call("Emulation.setFocusEmulationEnabled", enabled=True)
    tab.expect("[document.visibilityState, document.hasFocus()]", ["visible", True])


for leave in [stay, blur_window, hide_tab, leave_and_go_back, move_cursor, visit_another_tab]:
    with open_site() as tab:
        typist = Typist(tab)
        line = tab.evaluate("original.textContent")
        pair_ends = [at for at in range(1, len(line)) if " " not in line[at - 1 : at + 1]]

        # He leaves twice, since the page has to go on listening after the first time.
        first, last = pair_ends[0], pair_ends[-1]
        for keys in [line[:first], line[first:last]]:
            typist.type(keys)
            leave(tab)
            typist.wait(400)
        typist.type(line[last:] + " ")

        expected = [(line[at - 1 : at + 1], 100) for at in pair_ends[1:-1]]
        if leave is stay:
            expected += [(line[at - 1 : at + 1], 500) for at in [first, last]]
        assert typist.saved_times() == sorted(expected), (leave.__name__, line, typist.saved_times())
