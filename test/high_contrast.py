#!/usr/bin/env python3
"""The page can be read in a light or a dark high-contrast theme, which a page test can't turn on."""
import pathlib
import sys

sys.dont_write_bytecode = True
from support.chromium import open_tab

CONTRAST = (pathlib.Path(__file__).parent / "support" / "contrast.js").read_text()

TILES = """
  [...document.querySelectorAll('.tile')].map(tile => ({
    title: tile.querySelector('b').textContent,
    edge: parseFloat(getComputedStyle(tile).borderTopWidth),
    contrast: Math.min(...[...tile.querySelectorAll('b, small, .line, .stars path, .small-rounds > :not(:has(svg))')].map(contrast)),
  }))"""

# Words need a contrast of 4.5, and stars and ears 3. The scene is a picture, which keeps its colors.
FAINT = """
  [...document.querySelectorAll('body *')]
    .filter(element => element.checkVisibility({ visibilityProperty: true }) && !element.closest('.scene svg, :disabled'))
    .filter(element => element.matches('.stars path, .ear path')
      ? contrast(element) < 3
      : [...element.childNodes].some(node => node instanceof Text && node.data.trim()) && contrast(element) < 4.5)
    .map(element => element.textContent || (element.closest('.ear') ? 'an ear' : 'a star'))"""

# Between them, these show every screen and dialog, and each state of a cell, a hint and a tile.
TOURS = {
    "the-tell": [
        "1 & 2", "Next round", "Explain a deal", "See as Hare", "1 & 2", "1 & 1", "1 & 3", "2 & 2", "See as Fox",
        "Next round", "2 & 3", "3 & 3", "Turn the cards over", "Cases", "Close", "How to play",
    ],
    "lynx-knows": ["2 & 3", "See as Lynx", "Cases", "Close", "How to play"],
    "gap.product.hare_lower.1.8.2": ["2 & 3", "New deal"],
}

faults = []


def open_case(tab, case):
    tab.open_afresh(case)
    tab.evaluate(CONTRAST)


def check_marked_tile(tab, theme, case, panel, title):
    open_case(tab, case)
    tab.click("2 & 3")
    tab.click(panel)
    tiles = tab.evaluate(TILES)
    [marked] = [tile for tile in tiles if tile["title"] == title]
    others = [tile for tile in tiles if tile is not marked]
    if marked["contrast"] < max(tile["contrast"] for tile in others):
        faults.append(f"{theme}: {title} has a contrast of {marked['contrast']:.1f}, which is less than another tile's")

    # A theme has so few colors that the mark can't rely on one.
    if marked["edge"] < 3 * max(tile["edge"] for tile in others):
        faults.append(f"{theme}: {title} isn't plainly marked")


def check_everything_shown(tab, theme):
    faint = set()
    for case, labels in TOURS.items():
        open_case(tab, case)
        for label in labels:
            tab.click(label)
            faint.update(tab.evaluate(FAINT))

    if faint:
        faults.append(f"{theme}: these are too faint: {sorted(faint)}")


with open_tab() as tab:
    for theme in ["light", "dark"]:
        settings = {"forced-colors": "active", "prefers-color-scheme": theme, "prefers-reduced-motion": "reduce"}
        tab.call("Emulation.setEmulatedMedia", features=[{"name": name, "value": value} for name, value in settings.items()])
        check_marked_tile(tab, theme, "lynx-knows", "Cases", "14. Lynx knows")
        check_marked_tile(tab, theme, "gap.product.hare_lower.1.8.2", "New deal", "Puzzle 2")
        check_everything_shown(tab, theme)

sys.exit("\n".join(faults) or None)
