#!/usr/bin/env python3
"""Checks that nothing a member writes turns round the words beside it, by where Chromium draws each letter.

The scenes read text in the order that it's written, so they can't tell.
"""
import random

from chromium import CALL, run

SPOTS = [(100, 10), (0, 0), (50, 0), (45, 75), (0, 100), (100, 100)]

# Nobody can take a name with this mark now, but one may be saved. So names go in with a stand-in.
OVERRIDE, STAND_IN = "\u202e", "§"
MARKS = "\u202a\u202b\u202c\u202d\u202e\u2066\u2067\u2068\u2069"

# None of what a member writes here is in ASCII, which tells it from the page's own words. Besides
# the marks, there are letters and digits that run each way, and the characters that end a paragraph.
ALPHABET = MARKS + "\u200e\u200f\u061c" + "אבλω٢２¿" + "\n\x1c\x85\u2028\u2029"
WRITINGS = [
    "שממית",
    "λ\u202eω",
    "λ\u2069\u202eω",  # This closes an isolate that it didn't open,
    "λ\u202e\u2067ω",  # this leaves one open,
    "λ\u2029\u202eω",  # and these end the paragraph that it's in.
    "λ\x1c\u202eω",
    "λ\x85\u202eω",
]

# Gives an element's letters as they're seen: line by line, from the left.
SEEN = """selector => {
  const walker = document.createTreeWalker(document.querySelector(selector), NodeFilter.SHOW_TEXT)
  const letters = [], range = new Range()
  for (let node; node = walker.nextNode();) {
    for (let i = 0; i < node.length; i++) {
      range.setStart(node, i)
      range.setEnd(node, i + 1)
      const box = range.getBoundingClientRect()
      if (box.width > 0) letters.push({letter: node.data[i], box})
    }
  }
  const is_on_one_line = (a, b) => Math.abs(a.top - b.top) < a.height / 2
  letters.sort((a, b) => is_on_one_line(a.box, b.box) ? a.box.left - b.box.left : a.box.top - b.box.top)
  return letters.map(it => it.letter).join("")
}"""

# Gives each paragraph, and the tab's title, in which one of the page's own letters is on the wrong
# side of any other letter on its line.
GARBLED = """(stand_in, mark) => {
  const title = document.body.appendChild(document.createElement("p"))
  title.textContent = document.title
  const walker = document.createTreeWalker(document.body, NodeFilter.SHOW_TEXT), nodes = []
  while (walker.nextNode()) nodes.push(walker.currentNode)
  for (const node of nodes) node.data = node.data.replaceAll(stand_in, mark)

  const paragraphs = new Map(), range = new Range()
  for (const node of nodes) {
    let block = node.parentElement
    while (block.closest("svg") === null && ["inline", "contents"].includes(getComputedStyle(block).display)) {
      block = block.parentElement
    }
    if (!paragraphs.has(block)) paragraphs.set(block, [])
    for (const {0: letter, index} of node.data.matchAll(/[\\p{L}\\p{N}\\p{P}]/gu)) {
      range.setStart(node, index)
      range.setEnd(node, index + letter.length)
      const box = range.getBoundingClientRect()
      if (box.width > 0) paragraphs.get(block).push({is_own: letter <= "~", box})
    }
  }
  title.remove()

  const are_swapped = (a, b) => (a.is_own || b.is_own) && Math.abs(a.box.top - b.box.top) < a.box.height / 2
    && a.box.left > b.box.left
  return [...paragraphs]
    .filter(([, letters]) => letters.some((a, i) => letters.slice(i + 1).some(b => are_swapped(a, b))))
    .map(([block]) => block.textContent)
}"""

# Waits for an element. The page may not be listening yet, so any step that brings it is repeated.
WAIT_FOR = """async (wanted, selector, text, step) => {
  for (let tries = 0; !document.querySelector(wanted); tries++) {
    if (tries > 2000) throw new Error(`${location.pathname} never showed ${wanted}`)
    document.activeElement.blur()
    if (step) Array.from(document.querySelectorAll(selector)).find(it => it.textContent === text)?.[step]()
    await new Promise(resume => setTimeout(resume, 10))
  }
}"""


def show(tab, path, wanted, *step):
    tab.visit(path)
    tab.run(WAIT_FOR, wanted, *step)


def on_screen_and_paper(tab):
    for media in ["print", "screen"]:
        tab.send("Emulation.setEmulatedMedia", media=media)
        yield media


def design_of(tab, challenge):
    return tab.run(CALL, "challenges/one", {"id": challenge})["design"]


def retitle(tab, challenge, title):
    was = design_of(tab, challenge)
    tab.run(CALL, "challenges/change", {"id": challenge, "design": {"was": was, "now": {**was, "title": title}}})


def rename(tab, name):
    tab.run(CALL, "account/rename", {"change": {"was": tab.run(CALL, "account/my_name", {}), "now": name}})


def enter(tab, challenge, spots=SPOTS, **entry):
    entry["positions"] = [{"x": round(x * 600), "y": round(y * 600)} for x, y in spots]
    return tab.run(CALL, "plates/enter", {"id": challenge, "seen": design_of(tab, challenge)["figure"], "entry": entry})


def check_gecko(tab):
    rename(tab, "Ann")
    gecko = tab.run(CALL, "challenges/post", {"design": {**design_of(tab, "lizard"), "title": "Gecko"}})
    for _ in range(12):
        enter(tab, gecko)
    tried = enter(tab, "lizard", [(90, 30)] + SPOTS[1:], tried_from=[gecko, 1])

    for title, seen in [("Gecko by Bo \u202e", "Gecko by Bo"), ("Gecko\u202e", "Gecko"), ("שממית", "שממית"[::-1])]:
        retitle(tab, gecko, title)
        for path, selector, expected in [
            ("/challenges/lizard", ".credit", f"Started from plate 1 of {seen} by Ann"),
            (f"/challenges/lizard/plates/{tried}", ".credit", f"Started from plate 1 of {seen} by Ann"),
            (f"/challenges/{gecko}/plates/12", "h1", f"{seen}, plate 12"),
        ]:
            show(tab, path, selector)
            for media in on_screen_and_paper(tab):
                found = tab.run(SEEN, selector)
                assert found.replace(" ", "") == expected.replace(" ", ""), (media, path, found)


def garbled_by(tab, writing):
    """Puts one piece of writing everywhere that a member can, and looks over the screens that show it."""
    rename(tab, "".join(it for it in writing.replace(OVERRIDE, STAND_IN) if it not in MARKS))
    figure = design_of(tab, "lizard")["figure"]
    for stick, name in zip(figure["sticks"], [writing, f"Left {writing}", f"Right {writing}"]):
        stick["name"] = name

    design = {"title": writing, "notes": writing, "figure": figure}
    home, other, unlocked = [tab.run(CALL, "challenges/post", {"design": design}) for _ in range(3)]
    enter(tab, home, caption=writing)
    with_tight_pair = [(0, 0), (40, 0), (100, 0), (0, 100), (40.1, 100), (100, 100)]
    enter(tab, other, with_tight_pair, caption=writing, tried_from=[home, 1])
    tab.run(CALL, "folds/record", {"id": other, "number": 1, "sheet": 24, "note": writing})

    for screen in [
        ("/", ".lead"),
        ("/people", ".list"),
        ("/scoreboard", "tbody td"),
        (f"/challenges/{other}", ".credit"),
        (f"/challenges/{other}/plates/1", ".tight-pairs"),
        (f"/challenges/{home}/plates/1/arrange", ".board"),
        (f"/challenges/{home}/plates/1/try", ".list"),
        (f"/challenges/{home}/plates/1/try/lizard", ".unplaced"),
        (f"/challenges/{unlocked}", "dialog[open]", "button", "Delete", "click"),
        (f"/challenges/{unlocked}/edit", ".fields", "[aria-label^='Select Left']", "", "focus"),
    ]:
        show(tab, *screen)
        for _ in on_screen_and_paper(tab):
            yield from tab.run(GARBLED, STAND_IN, OVERRIDE)


def check_every_screen(tab):
    random.seed(1)
    drawn = ["λ" + "".join(random.choices(ALPHABET, k=random.randint(2, 20))) + "ב" for _ in range(8)]
    garbled = {paragraph for writing in WRITINGS + drawn for paragraph in garbled_by(tab, writing)}
    assert not garbled, "\n".join(sorted(map(ascii, garbled)))


def main(tab, _server):
    tab.send("Emulation.setDeviceMetricsOverride", width=1280, height=800, deviceScaleFactor=1, mobile=False)
    tab.send("Emulation.setFocusEmulationEnabled", enabled=True)
    check_gecko(tab)
    check_every_screen(tab)


run(main)
