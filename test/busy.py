#!/usr/bin/env python3
# A busy page gets to a key some time after it was pressed. That wait isn't the typist's.
from support.chromium import open_site
from support.typist import Typist


def test_one_stall(typist, line):
    typist.type(line[0])
    typist.type(line[1], late_by=500)
    typist.type(line[2:] + " ")
    assert {gap for _, gap in typist.saved_times()} == {100}, typist.saved_times()


for test in [test_one_stall]:
    with open_site() as tab:
        test(Typist(tab), tab.evaluate("original.textContent"))
