#!/usr/bin/env python3
"""Back restores an earlier visit's page just as it was left, which a Stet test's tab doesn't do."""
import sys

sys.dont_write_bytecode = True
from support.chromium import open_tab

with open_tab() as tab:
    tab.resize(640, 400)
    tab.visit()
    tab.play_to(30)
    tab.press("p")
    tab.run("window.isFirstVisit = true")
    tab.visit("/licenses.txt")
    tab.visit()
    tab.figures()
    tab.press("p")
    tab.play_to(70)
    tab.press("p")

    history = tab.call("Page.getNavigationHistory")
    for steps, arrival in [(1, "location.pathname != '/'"), (2, "window.isFirstVisit")]:
        entry = history["entries"][history["currentIndex"] - steps]
        tab.call("Page.navigateToHistoryEntry", entryId=entry["id"])
        tab.wait_for(arrival)

    tab.click(357, 330)
    tab.wait_for("document.body.innerText.includes('Your grove has been opened somewhere else.')")
    assert tab.figures()[0] == "30", tab.figures()
    tab.visit()
    assert tab.figures()[0] == "70", tab.figures()
