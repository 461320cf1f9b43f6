#!/usr/bin/env python3
# What a page test can't do to the copy: read its cursor, compose with an input method, and drag text.
from support.chromium import CTRL, SHIFT, open_site

IS_REFUSED = "document.querySelector('.hint').textContent.includes('has to be typed')"


def begin_copy(tab):
    tab.evaluate("typing.focus()")
    for key in ["Escape", *"shed glad"]:
        tab.press(key)


def expect_cursor_after(tab, copy):
    tab.expect("[typing.value, typing.selectionStart, typing.selectionEnd]", [copy, len(copy), len(copy)])


def test_cursor(tab):
    for move in [("End", 0), ("Home", 0), ("ArrowLeft", 0), ("a", CTRL)]:
        for key, copy in [("s", "shed glads"), ("S", "shed glads"), ("Backspace", "shed gla")]:
            begin_copy(tab)
            tab.press(*move)
            tab.press(key)
            expect_cursor_after(tab, copy)

        # A phone's keyboard sends the whole word so far at each key.
        begin_copy(tab)
        tab.press(*move)
        for word in ["e", "es", "est", "es"]:
            tab.call("Input.imeSetComposition", text=word, selectionStart=len(word), selectionEnd=len(word))
            expect_cursor_after(tab, "shed glad" + word)
        for text, is_refused in [("es", False), (" all at once", True)]:
            tab.call("Input.insertText", text=text)
            expect_cursor_after(tab, "shed glades")
            tab.expect(IS_REFUSED, is_refused)


# The accent is a wrong key, and the letter that follows it is a key of its own.
def test_dead_key(tab):
    for text, copy in [("´s", "shed glad?s"), ("é", "shed glad?")]:
        begin_copy(tab)
        tab.call("Input.imeSetComposition", text="´", selectionStart=1, selectionEnd=1)
        tab.call("Input.insertText", text=text)
        tab.expect(f"[typing.value, {IS_REFUSED}]", [copy, False])


def test_composed_words(tab):
    for odd in ["é", "É", "€", "あ", "😀"]:
        for at in range(3):
            word = "as"[:at] + odd + "as"[at:]
            begin_copy(tab)
            for size in [1, 2, 3]:
                end = len(word[:size].encode("utf-16-le")) // 2
                tab.call("Input.imeSetComposition", text=word[:size], selectionStart=end, selectionEnd=end)
            tab.call("Input.insertText", text=word)
            tab.expect(f"[typing.value, {IS_REFUSED}]", ["shed glad" + word.replace(odd, "?"), False])


def test_dragging(tab):
    tab.evaluate("""
        const other = document.body.appendChild(document.createElement('input'))
        Object.assign(other.style, { position: 'fixed', top: 0, left: 0 })
    """)
    tab.call("Input.setInterceptDrags", enabled=True)
    box = tab.evaluate("typing.getBoundingClientRect().toJSON()")
    x, y = box["x"], box["y"] + box["height"] / 2

    # The last word is dragged to the copy's start, and then out to another field.
    for target in [(x + 2, y), (30, 12)]:
        begin_copy(tab)
        tab.press("ArrowLeft", CTRL | SHIFT)
        tab.mouse("mousePressed", x + 130, y)
        for distance in [10, 20, 30]:
            tab.mouse("mouseMoved", x + 130 - distance, y)
        assert tab.wait_until(lambda: "Input.dragIntercepted" in tab.events), "no drag began"
        tab.drop(tab.events.pop("Input.dragIntercepted")["data"], *target)
        tab.mouse("mouseReleased", *target)
        tab.expect(f"[typing.value, {IS_REFUSED}]", ["shed glad", True])


with open_site() as tab:
    test_cursor(tab)
    test_composed_words(tab)
    test_dead_key(tab)
    test_dragging(tab)
