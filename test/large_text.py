#!/usr/bin/env python3
"""The page with a larger font in the browser's settings, which a Stet test's tab can't set."""
import sys

sys.dont_write_bytecode = True
from support.chromium import open_tab

WINDOWS = [(320, 480), (320, 568), (360, 640), (390, 800), (430, 900), (480, 320), (540, 720),
           (568, 320), (600, 960), (667, 375), (740, 360), (770, 1024), (844, 390), (932, 430),
           (1024, 600), (1160, 800), (1280, 560), (1920, 1080)]

# Lists what's wrong with the layout. Text is measured itself, since it can spill out of its box.
FAULTS = """(() => {
  for (const animation of document.getAnimations()) animation.finish();
  const all = selector => [...document.querySelectorAll(selector)].filter(it => it.checkVisibility());
  const name = it => it.ariaLabel ?? (it.className || it.textContent);
  const box = it => it.getBoundingClientRect();
  const textBox = it => { const text = new Range(); text.selectNodeContents(it); return box(text) };
  const isIn = (a, b) =>
    a.left > b.left - 1 && a.right < b.right + 1 && a.top > b.top - 1 && a.bottom < b.bottom + 1;
  const overlap = (a, b) =>
    Math.min(a.right, b.right) - Math.max(a.left, b.left) > 0.5
    && Math.min(a.bottom, b.bottom) - Math.max(a.top, b.top) > 0.5;

  const faults = [], panels = all('.panel, .toast'), buttons = all('.controls button');
  const words = all('h1, .readout dt, .readout dd');
  if (buttons.length != 9 || words.length != 13) faults.push('something is missing');
  for (const [k, panel] of panels.entries()) {
    if (!isIn(box(panel), new DOMRect(0, 0, innerWidth, innerHeight))) {
      faults.push(`${name(panel)} leaves the window`);
    }
    for (const other of panels.slice(0, k)) {
      // A short window has nowhere else for the news but over the hint and the map.
      if (panel.matches('.toast') && other.matches('footer *') && innerHeight < 500) continue;

      // It may also touch the margin of the title's panel.
      const covered = panel.matches('.toast') && other.matches('.title') ? textBox(other) : box(other);
      if (overlap(box(panel), covered)) faults.push(`${name(panel)} covers ${name(other)}`);
    }
  }
  for (const it of [...words, ...buttons]) {
    const shown = textBox(it), own = box(it);
    const middle = document.elementFromPoint(shown.x + shown.width / 2, shown.y + shown.height / 2);
    if (!isIn(shown, box(it.closest('.panel'))) || shown.width > own.width + 1 || !it.contains(middle)) {
      faults.push(`${name(it)} isn't wholly in sight`);
    }
  }
  return faults;
})()"""


def faults_in(tab, font, width, height):
    tab.call("Page.setFontSizes", fontSizes={"standard": font})
    tab.resize(width, height)
    assert tab.run("getComputedStyle(document.documentElement).fontSize") == f"{font}px"
    faults = tab.run(FAULTS)

    # At the usual size, a sideways phone gives the title's room to the limbs.
    if font == 16 and width >= 544 and height <= 392:
        faults.remove("Banyan Walks Outward isn't wholly in sight")
    return [f"{font} px in {width} by {height}: {fault}" for fault in faults]


def faults_everywhere(tab):
    faults = []
    for has_touch in [False, True]:
        tab.call("Emulation.setTouchEmulationEnabled", enabled=has_touch)
        for font in [16, 18, 20, 22, 24]:
            for width, height in WINDOWS:
                faults += faults_in(tab, font, width, height)
    return faults


with open_tab() as tab:
    # In this window, the click is on the ground 3 meters east of the seedling.
    tab.resize(640, 400)
    tab.visit()
    tab.play_to(21)
    tab.click(357, 295)
    tab.play_to(70)
    tab.press("p")
    tab.visit()
    assert tab.figures() == ["70", "19 m", "1", "3", "572 L", "572 L"], tab.figures()
    faults = faults_in(tab, 24, 360, 640) + faults_in(tab, 24, 320, 568)

    # Left with no roots, a grove has the longest news and the longest hint in year 95.
    tab.run("localStorage.clear(); Storage.prototype.setItem = () => {}")
    tab.visit()
    tab.play_to(95)
    assert "The first trunk has died." in tab.run("document.querySelector('.toast').textContent")
    faults += faults_everywhere(tab)

    # These would take hours to grow.
    tab.run("""document.querySelectorAll('.readout dd').forEach((dd, k) =>
      dd.textContent = ['10000', '116 m', '893', '3', '223,250 L', '223,250 L'][k])""")
    faults += faults_everywhere(tab)
    assert tab.run("document.querySelector('.toast').checkVisibility()")

sys.exit("\n".join(faults) or None)
