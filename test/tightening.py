#!/usr/bin/env python3
"""Times Tighten on the built page, in Chromium.

The scenes have a simulated clock and no real worker, so they can't tell how long a member waits.
"""
import random

from chromium import CALL, run

STARTERS = ["crane", "starfish", "lizard", "dragonfly", "scorpion", "stag_beetle"]
GUIDES = [("", "off"), ("", "diagonal"), ("16", "off"), ("32", "book")]

# Presses the button, and gives the report and how many seconds it took to be shown.
PRESS = """async (grid, mirror) => {
  const pause = () => new Promise(resume => setTimeout(resume, 5))
  const report = () => document.querySelector(".tighten p")?.textContent
  while (report() === undefined) await pause()
  document.querySelector("[aria-label='Start over']").click()
  for (const [label, value] of [["Grid", grid], ["Mirror", mirror]]) {
    const select = document.querySelector(`select[aria-label=${label}]`)
    if (!select) continue
    select.value = value
    select.dispatchEvent(new Event("change", {bubbles: true}))
    await pause()
  }
  const start = performance.now()
  document.querySelector(".tighten button").click()
  do await pause(); while (["", "Tightening…"].includes(report()))
  return [report(), (performance.now() - start) / 1000]
}"""


def post_forty(tab, lengths, heading_step):
    sticks = [
        {"name": f"{['Left', 'Right'][i % 2]} {i // 2}", "length": random.choice(lengths), "heading": i * heading_step}
        for i in range(40)
    ]
    return tab.run(CALL, "challenges/post", {"design": {"title": "Urchin", "notes": "", "figure": {"sticks": sticks}}})


def check(tab, challenge, limit):
    tab.visit(f"/challenges/{challenge}/arrange")
    presses = [tab.run(PRESS, grid, mirror) for grid, mirror in GUIDES]
    print(challenge, *(f"{seconds:.2f} s" for _, seconds in presses))
    assert all(report.startswith("Tightened from") and seconds < limit for report, seconds in presses), presses


def main(tab, server):
    random.seed(1)
    for starter in STARTERS:
        check(tab, starter, limit=1)

    # These open as a ring, a heap on one spot, a ragged ring, and a line.
    for lengths, heading_step in [([1], 9), ([1], 0), ([1, 1.3, 2, 2.7], 9), ([0.1, 1, 3, 50], 0)]:
        check(tab, post_forty(tab, lengths, heading_step), limit=5)

    # It works in a worker, or on the page's own thread if it can't fetch the worker's script.
    assert any(target["type"] == "worker" for target in tab.send("Target.getTargets")["targetInfos"])
    tab.visit("/challenges/lizard/arrange")
    tab.send("Network.clearBrowserCache")
    server.process.kill()
    report, seconds = tab.run(PRESS, "", "off")
    assert report.startswith("Tightened from") and seconds < 1, (report, seconds)


run(main)
