#!/usr/bin/env python3
"""Checks that the right button does nothing on the seabed.

A page test can only press that button in the middle of an element, so this is a script.
"""
import chromium

SHAPES = [".mark", ".lure", ".picked"]

# These are the mark, bare floor, the whale and a tile.
PLACES = [(250, 740), (1000, 520), (850, 260), (745, 713)]


def press(tab, x, y, button):
    """Presses a place on the seabed, and gives how many marks, lures and readings then show."""
    box = tab.run("() => document.querySelector('#water').getBoundingClientRect().toJSON()")
    scale = box["width"] / 1200
    tab.click_at(box["x"] + x * scale, box["y"] + y * scale, button)
    tab.run("() => new Promise(requestAnimationFrame)")
    return [tab.count(shape) for shape in SHAPES]


def check(address):
    # The left button comes last too, to show that each of these presses could have done something.
    steps = [(PLACES[0], "left", [1, 0, 0])]
    steps += [(place, "right", [1, 0, 0]) for place in PLACES]
    steps += zip(PLACES, ["left"] * 4, [[0, 0, 0], [1, 0, 0], [1, 1, 0], [1, 1, 1]])
    with chromium.open_tab() as tab:
        tab.open_paused(address)
        for place, button, expected in steps:
            shown = press(tab, *place, button)
            if shown != expected:
                yield f"The {button} button at {place} left {shown} of {SHAPES}, not {expected}."


chromium.run_check(check)
