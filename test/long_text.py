#!/usr/bin/env python3
# The longest text that's allowed, with the largest save: how soon things show, and whether they fit.
import json, random, statistics, string

from support.chromium import open_site

LETTERS = string.ascii_lowercase


def made_up_text(sizes):
    """200,000 characters of words that each come twice."""
    draw, words, size = random.Random(1), set(), 0
    while size < 200_000 - 34:
        word = "".join(draw.choices(LETTERS, k=draw.choice(sizes)))
        if word not in words:
            words.add(word)
            size += 2 * (len(word) + 1)
    return " ".join(sorted(words) * 2).ljust(200_000), words


def largest_save():
    draw = random.Random(2)
    records = [
        {
            "pair": {"from": ord(a), "to": ord(b)},
            "gaps": [draw.choice([90, 100, 110, 180])] * 9,
            "tries": [draw.random() < 0.1 for _ in range(12)],
        }
        for a in LETTERS
        for b in LETTERS
    ]
    key_tries = [[ord(key), [False] * 100] for key in LETTERS]
    return {"lesson": "qxz", "lines_typed": 1, "records": records, "key_tries": key_tries}


def click(tab, label):
    tab.evaluate(f"[...document.querySelectorAll('button')].find(it => it.innerText == '{label}').click()")


def open_with(tab, save):
    click(tab, "All keys")
    key = tab.evaluate("Object.keys(localStorage).find(key => key.endsWith('profile'))")
    tab.evaluate(f"localStorage['{key}'] = {json.dumps(json.dumps(save))}; window.is_old = true")
    tab.call("Page.reload")
    tab.expect("!window.is_old && document.activeElement?.id", "typing")


def give(tab, text, words):
    click(tab, "My text")
    tab.expect("document.activeElement.tagName", "TEXTAREA")
    tab.call("Input.insertText", text=text)
    click(tab, "Use this text")
    size = f"{2 * len(words):,} words, {len(words):,} different"
    tab.expect("document.querySelector('.text-size')?.textContent", size)
    tab.expect("document.activeElement.id", "typing")


def with_last_two_missed(line):
    words = line.split()
    return " ".join(words[:-2] + ["1" + word[1:] for word in words[-2:]])


def type_lines(tab, has_misses=False):
    """Returns the milliseconds from a key to its frame, inside a line and at its end."""
    tab.evaluate("""
        onkeydown = () => {
          const start = performance.now()
          window.drawn = new Promise(done => requestAnimationFrame(() => setTimeout(done)))
            .then(() => performance.now() - start)
        }
    """)
    inside, at_end = [], []
    for _ in range(3):
        line = tab.evaluate("original.textContent")
        for at, key in enumerate((with_last_two_missed(line) if has_misses else line) + " "):
            tab.press(key)
            drawn = tab.call("Runtime.evaluate", expression="drawn", awaitPromise=True)
            (inside if at < len(line) else at_end).append(drawn["result"]["value"])
        assert tab.evaluate("typing.value") == "" and tab.evaluate("original.textContent") != line

    # Other scripts run beside this one, and can only add to a time.
    return statistics.median(inside), min(at_end)


def check_speed(tab):
    open_with(tab, largest_save())
    key_before, end_before = type_lines(tab)
    print(f"no text: a key takes {key_before:.0f} ms, and the next line {end_before:.0f}")

    # Words of four letters are the most that there can be.
    for sizes in [range(2, 17), [4]]:
        give(tab, *made_up_text(sizes))
        for has_misses in [False, True]:
            key, end = type_lines(tab, has_misses)
            print(f"{sizes}, {has_misses=}: a key takes {key:.0f} ms, and the next line {end:.0f}")
            assert key <= key_before + 1000 / 60 and end <= 250, (key_before, key, end)


ROWS_OF_EACH_WORD = """
    var rows = [new Set()]
    for (const span of original.querySelectorAll(':not(.line-end)')) {
      const box = span.getBoundingClientRect(), room = original.getBoundingClientRect()
      if (span.textContent == ' ') rows.push(new Set())
      else rows.at(-1).add(box.left >= room.left && box.right <= room.right ? box.top : null)
    }
    rows.map(it => [...it])
"""


# For each word of the last line, how many rows its letters are on.
ROWS_IN_LAST_LINE = """
    var rows = [new Set()]
    for (const letter of document.querySelectorAll('.strip .due')) {
      if (letter.textContent == ' ') rows.push(new Set())
      else rows.at(-1).add(letter.getBoundingClientRect().top)
    }
    rows.map(it => it.size)
"""

# Whether each word after "Again" is in one piece, and inside the card.
AGAIN_IS_WHOLE = """
    var range = new Range(), room = original.getBoundingClientRect()
    range.selectNodeContents(document.querySelector('.again b'))
    var boxes = [...range.getClientRects()].filter(it => it.width > 20)
    boxes.length <= 2 && boxes.every(it => it.left >= room.left && it.right <= room.right && it.bottom <= room.top)
"""


def miss_two_words(tab):
    """Ends a line that's been typed rightly, and misses two words of the next."""
    tab.press(" ")
    tab.expect("typing.value", "")
    assert tab.evaluate("document.querySelectorAll('.focus .pair').length") == 3
    missed = tab.evaluate("original.textContent").split()[-2:]
    for key in with_last_two_missed(tab.evaluate("original.textContent")) + " ":
        tab.press(key)

    tab.expect("document.querySelector('.again')?.textContent", "Again: " + " ".join(missed))
    line = tab.evaluate("original.textContent")
    named = tab.evaluate("[...document.querySelectorAll('.focus .pair')].map(it => it.textContent)")
    assert line.split()[:2] == missed and named and all(pair in line for pair in named), (line, named)


def check_fit(tab, has_again=False):
    line = tab.evaluate("original.textContent")
    assert len(line) == 67, line
    for key in line:
        tab.press(key)

    for width in [390, 1280]:
        tab.call("Emulation.setDeviceMetricsOverride", width=width, height=800, deviceScaleFactor=1, mobile=False)
        tab.expect("innerWidth", width)
        rows = tab.evaluate(ROWS_OF_EACH_WORD)
        assert all(len(tops) == 1 and tops[0] is not None for tops in rows), (width, rows)
        assert tab.evaluate("document.documentElement.scrollWidth <= document.documentElement.clientWidth")
        letter = "var key = document.querySelector('figure text'); key.getScreenCTM().a * parseFloat(getComputedStyle(key).fontSize)"
        assert tab.evaluate(letter) >= 12, (width, tab.evaluate(letter))
        assert set(tab.evaluate(ROWS_IN_LAST_LINE)) == {1}, width
        assert not has_again or tab.evaluate(AGAIN_IS_WHOLE), width

    # Where there's room, the line is one row and all of its copy shows under it.
    assert rows == [rows[0]] * 4 and tab.evaluate("typing.scrollWidth <= typing.clientWidth"), rows


with open_site() as tab:
    check_speed(tab)
    give(tab, *made_up_text([16]))
    check_fit(tab)
    miss_two_words(tab)
    check_fit(tab, has_again=True)
