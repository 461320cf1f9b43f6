#!/usr/bin/env python3
# After a click on any text that isn't a control's, each key reaches the copy. The text is found on
# the page, so a part that's added later is tried too.
from support.chromium import open_site
from support.typist import Typist

# Keeps one piece of text for each kind of place, as told by the tags and classes around it.
FIND_PLAIN_TEXT = """{
    const walker = document.createTreeWalker(document.body, NodeFilter.SHOW_TEXT), kinds = new Map()
    const kindOf = it => it ? `${kindOf(it.parentElement)} ${it.tagName}.${it.getAttribute('class')}` : ''
    for (let node; node = walker.nextNode(); ) {
        const parent = node.parentElement
        const isControl = parent.closest('button, summary, label:has(input, select)')
        if (node.data.trim() && parent.checkVisibility() && !isControl) kinds.set(kindOf(parent), node)
    }
    window.texts = [...kinds.values()]
    texts.map(it => it.data)
}"""


def click_text(tab, index):
    x, y = tab.evaluate(f"""{{
        texts[{index}].parentElement.scrollIntoView({{ block: 'center', behavior: 'instant' }})
        const range = new Range()
        range.selectNode(texts[{index}])
        const box = range.getClientRects()[0];
        [box.x + box.width / 2, box.y + box.height / 2]
    }}""")
    tab.mouse("mousePressed", x, y)
    tab.mouse("mouseReleased", x, y)


with open_site() as tab:
    typist = Typist(tab)
    for false_start in [[], ["1", "Backspace"]]:
        typist.type([*false_start, *tab.evaluate("original.textContent"), " "])
    tab.press("s")

    for report in range(tab.evaluate("document.querySelectorAll('[role=tab]').length")):
        tab.evaluate(f"document.querySelectorAll('[role=tab]')[{report}].click()")
        tab.evaluate("document.querySelectorAll('details').forEach(it => it.open = true)")
        texts = tab.evaluate(FIND_PLAIN_TEXT)
        assert len(texts) > 20, texts
        for index, text in enumerate(texts):
            for key, copy in [(" ", "s "), ("h", "s h"), ("Backspace", "s "), ("Backspace", "s")]:
                click_text(tab, index)
                tab.press(key)
                assert tab.evaluate("typing.value") == copy, f"{key!r} was lost after a click on {text!r}"
