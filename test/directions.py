#!/usr/bin/env python3
"""Checks that nothing a member writes turns round the words beside it, by where Chromium draws each letter.

The scenes read text in the order that it's written, so they can't tell.
"""
from chromium import CALL, run

SPOTS = [(100, 10), (0, 0), (50, 0), (45, 75), (0, 100), (100, 100)]

# Gives an element's letters as they're seen: line by line, from the left.
SEEN = """selector => {
  const walker = document.createTreeWalker(document.querySelector(selector), NodeFilter.SHOW_TEXT)
  const letters = [], range = new Range()
  for (let node; node = walker.nextNode();) {
    for (let i = 0; i < node.length; i++) {
      range.setStart(node, i)
      range.setEnd(node, i + 1)
      const box = range.getBoundingClientRect()
      if (box.width > 0) letters.push({letter: node.data[i], box})
    }
  }
  const is_on_one_line = (a, b) => Math.abs(a.top - b.top) < a.height / 2
  letters.sort((a, b) => is_on_one_line(a.box, b.box) ? a.box.left - b.box.left : a.box.top - b.box.top)
  return letters.map(it => it.letter).join("")
}"""

WAIT_FOR = """async selector => {
  while (!document.querySelector(selector)) await new Promise(resume => setTimeout(resume, 5))
}"""


def show(tab, path, selector):
    tab.visit(path)
    tab.run(WAIT_FOR, selector)


def on_screen_and_paper(tab):
    for media in ["print", "screen"]:
        tab.send("Emulation.setEmulatedMedia", media=media)
        yield media


def design_of(tab, challenge):
    return tab.run(CALL, "challenges/one", {"id": challenge})["design"]


def retitle(tab, challenge, title):
    was = design_of(tab, challenge)
    tab.run(CALL, "challenges/change", {"id": challenge, "design": {"was": was, "now": {**was, "title": title}}})


def rename(tab, name):
    tab.run(CALL, "account/rename", {"change": {"was": tab.run(CALL, "account/my_name", {}), "now": name}})


def enter(tab, challenge, spots=SPOTS, **entry):
    entry["positions"] = [{"x": x * 600, "y": y * 600} for x, y in spots]
    return tab.run(CALL, "plates/enter", {"id": challenge, "seen": design_of(tab, challenge)["figure"], "entry": entry})


def check_gecko(tab):
    rename(tab, "Ann")
    gecko = tab.run(CALL, "challenges/post", {"design": {**design_of(tab, "lizard"), "title": "Gecko"}})
    for _ in range(12):
        enter(tab, gecko)
    tried = enter(tab, "lizard", [(90, 30)] + SPOTS[1:], tried_from=[gecko, 1])

    for title, seen in [("Gecko by Bo \u202e", "Gecko by Bo"), ("Gecko\u202e", "Gecko"), ("שממית", "שממית"[::-1])]:
        retitle(tab, gecko, title)
        for path, selector, expected in [
            ("/challenges/lizard", ".credit", f"Started from plate 1 of {seen} by Ann"),
            (f"/challenges/lizard/plates/{tried}", ".credit", f"Started from plate 1 of {seen} by Ann"),
            (f"/challenges/{gecko}/plates/12", "h1", f"{seen}, plate 12"),
        ]:
            show(tab, path, selector)
            for media in on_screen_and_paper(tab):
                found = tab.run(SEEN, selector)
                assert found.replace(" ", "") == expected.replace(" ", ""), (media, path, found)


def main(tab, _server):
    tab.send("Emulation.setDeviceMetricsOverride", width=1280, height=800, deviceScaleFactor=1, mobile=False)
    check_gecko(tab)


run(main)
