#!/usr/bin/env python3
# A busy page gets to a key some time after it was pressed. That wait isn't the typist's.
import random

from support.chromium import open_site
from support.typist import Typist


def test_one_stall(typist, line):
    typist.type(line[0])
    typist.type(line[1], late_by=500)
    typist.type(line[2:] + " ")
    assert {gap for _, gap in typist.saved_times()} == {100}, typist.saved_times()


def test_drawn_stalls(typist, line):
    draw, expected = random.Random(1), []
    for at, key in enumerate(line + " "):
        gap = draw.choice([100, 250, 1500, 1501, 1900])
        typist.wait(gap - 100)
        typist.type(key, late_by=draw.choice([0, 30, 500, 2000]))
        pair = line[at - 1 : at + 1]
        if len(pair) == 2 and " " not in pair and gap <= 1500:
            expected.append((pair, gap))
    assert typist.saved_times() == sorted(expected), (typist.saved_times(), sorted(expected))


# A phone's keyboard may send a letter with no key, and that's timed as it arrives.
def test_letters_without_keys(typist, line):
    for at, key in enumerate(line + " "):
        if at % 3 == 0:
            typist.type(key)
        else:
            typist.wait(100)
            typist.tab.call("Input.insertText", text=key)
    pairs = [line[at : at + 2] for at in range(len(line) - 1)]
    assert typist.saved_times() == sorted((pair, 100) for pair in pairs if " " not in pair)


for test in [test_drawn_stalls, test_one_stall, test_letters_without_keys]:
    with open_site() as tab:
        test(Typist(tab), tab.evaluate("original.textContent"))
