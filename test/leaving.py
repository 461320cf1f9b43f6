#!/usr/bin/env python3
# Leaving the page in the middle of a word, for too short a time to be a pause. A page test can only
# hide the tab, which blurs the window too, so it passes as long as the page notices either.
from support.chromium import open_site

SAVED = "JSON.parse(localStorage.getItem(Object.keys(localStorage).find(key => key.endsWith('profile'))))"


def type_keys(tab, keys):
    for key in keys:
        tab.evaluate("now += 100")
        tab.press(key)


def saved_times(tab):
    return sorted(
        (chr(record["pair"]["from"]) + chr(record["pair"]["to"]), gap)
        for record in tab.evaluate(SAVED)["records"]
        for gap in record["gaps"]
    )


def stay(tab):
    pass


def blur_window(tab):
    tab.evaluate("window.dispatchEvent(new FocusEvent('blur'))")


def hide_tab(tab):
    for state in ["hidden", "visible"]:
        tab.evaluate(f"""
            Object.defineProperty(document, 'visibilityState', {{ value: '{state}', configurable: true }})
            document.dispatchEvent(new Event('visibilitychange', {{ bubbles: true }}))
        """)


def leave_and_go_back(tab):
    for name in ["pagehide", "pageshow"]:
        tab.evaluate(f"window.dispatchEvent(new PageTransitionEvent('{name}', {{ persisted: true }}))")


# A phone's keyboard can do this with no key or click. It counts as looking away.
def move_cursor(tab):
    tab.evaluate("typing.setSelectionRange(0, 0)")


# Here the events are Chromium's own.
def visit_another_tab(tab):
    tab.call("Emulation.setFocusEmulationEnabled", enabled=False)
    tab.call("Target.createTarget", url="about:blank")
    tab.expect("document.visibilityState", "hidden")
    tab.call("Page.bringToFront")
    tab.call("Emulation.setFocusEmulationEnabled", enabled=True)
    tab.expect("[document.visibilityState, document.hasFocus()]", ["visible", True])


for leave in [stay, blur_window, hide_tab, leave_and_go_back, move_cursor, visit_another_tab]:
    with open_site() as tab:
        # The page's clock only moves when the script says, so the times are exact on any machine.
        tab.evaluate("var now = Math.ceil(performance.now()); performance.now = () => now")
        line = tab.evaluate("original.textContent")
        pair_ends = [at for at in range(1, len(line)) if " " not in line[at - 1 : at + 1]]

        # He leaves twice, since the page has to go on listening after the first time.
        first, last = pair_ends[0], pair_ends[-1]
        for keys in [line[:first], line[first:last]]:
            type_keys(tab, keys)
            leave(tab)
            tab.evaluate("now += 400")
        type_keys(tab, line[last:] + " ")

        tab.expect(f"{SAVED}?.scores.map(score => score.accuracy)", [100])
        expected = [(line[at - 1 : at + 1], 100) for at in pair_ends[1:-1]]
        if leave is stay:
            expected += [(line[at - 1 : at + 1], 500) for at in [first, last]]
        assert saved_times(tab) == sorted(expected), (leave.__name__, line, saved_times(tab))
