#!/usr/bin/env python3
"""Checks that what's chosen stands out in forced colors.

A page test can neither force colors nor read the screen, so this is a script.
"""
import itertools

import chromium

KNOTS = ["Simple", "Figure eight"]
PACES = ["Pause", "Run", "Hurry"]

# Choosing a control has to change at least this much of it, by a contrast of 3 to 1 or more.
LEAST_SHARE = 0.25

# The focus still has to show on the chosen knot. This is about a line of one pixel round it.
LEAST_RING_SHARE = 0.03

# A picture of a control has this many pixels round it, to take in the focus's ring.
MARGIN = 4

# Gives the share of pixels that contrast by 3 to 1 between two pictures, as WCAG measures it.
CONTRASTING_SHARE = """async (...pictures) => {
  const linear = byte => byte <= 10 ? byte / 3294.6 : ((byte / 255 + 0.055) / 1.055) ** 2.4
  const [a, b] = await Promise.all(pictures.map(async picture => {
    const bytes = Uint8Array.from(atob(picture), char => char.charCodeAt(0))
    const image = await createImageBitmap(new Blob([bytes]))
    const canvas = new OffscreenCanvas(image.width, image.height).getContext("2d")
    canvas.drawImage(image, 0, 0)
    const { data } = canvas.getImageData(0, 0, image.width, image.height)
    return Array.from({ length: data.length / 4 }, (_, i) => 0.05 + 0.2126 * linear(data[4 * i])
      + 0.7152 * linear(data[4 * i + 1]) + 0.0722 * linear(data[4 * i + 2]))
  }))
  return a.filter((light, i) => Math.max(light / b[i], b[i] / light) >= 3).length / a.length
}"""

# Gives the names in each group of controls of which one is chosen.
CHOICES = """() => {
  const controls = document.querySelectorAll("label:has([type=radio]), [aria-pressed]")
  return [...Map.groupBy(controls, control => control.parentElement).values()]
    .map(group => group.map(control => control.textContent.trim()))
}"""

NAMED = """[...document.querySelectorAll("label, button")]
  .find(control => control.textContent.trim() == name)"""

BOX_OF = f"name => {NAMED}?.getBoundingClientRect().toJSON()"


def click(tab, name):
    box = tab.run(BOX_OF, name)
    tab.click_at(box["x"] + box["width"] / 2, box["y"] + box["height"] / 2)


def click_away(tab):
    """Takes the pointer and the focus to the panel's empty corner."""
    tab.click_at(1275, 5)


def focus(tab, name):
    tab.run(f"name => {NAMED}.focus({{ focusVisible: true }})", name)


def picture_of(tab, name):
    tab.run("""async () => {
      await new Promise(requestAnimationFrame)
      await Promise.allSettled(document.getAnimations().map(fade => fade.finished))
    }""")
    box = tab.run(BOX_OF, name)
    corner = {side: round(box[side]) - MARGIN for side in ["x", "y"]}
    size = {side: round(box[side]) + 2 * MARGIN for side in ["width", "height"]}
    return tab.call("Page.captureScreenshot", clip={**corner, **size, "scale": 1})["data"]


def faults_in(tab):
    groups = tab.run(CHOICES)
    if KNOTS not in groups or PACES not in groups:
        yield f"only these choices were found: {groups}"

    for group in groups:
        for name, other in itertools.permutations(group, 2):
            click(tab, other)
            click_away(tab)
            unchosen = picture_of(tab, name)
            click(tab, name)
            pointed_at = picture_of(tab, name)
            click_away(tab)
            blurred = picture_of(tab, name)
            focus(tab, name)
            focused = picture_of(tab, name)

            states = {"pointed at": pointed_at, "left alone": blurred, "focused": focused}
            for state, chosen in states.items():
                share = tab.run(CONTRASTING_SHARE, unchosen, chosen)
                if share < LEAST_SHARE:
                    yield f"choosing {name} over {other} changes {share:.0%} of it, {state}"

            ring = tab.run(CONTRASTING_SHARE, blurred, focused)
            if group == KNOTS and ring < LEAST_RING_SHARE:
                yield f"the focus changes {ring:.0%} of {name}, once it's chosen over {other}"


def check(address):
    for scheme in ["light", "dark"]:
        with chromium.open_tab() as tab:
            tab.open_paused(address, {"forced-colors": "active", "prefers-color-scheme": scheme})
            yield from (f"In {scheme} forced colors, {fault}." for fault in faults_in(tab))


chromium.run_check(check)
