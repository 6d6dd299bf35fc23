#!/usr/bin/env -S python3 -B
"""Only the left button aims, yanks or cuts."""
from chromium import Page, expect, pause

BUTTON_BITS = {"left": 1, "right": 2, "middle": 4}


def drag(page, button, *spots):
    """Presses at the first of these points of the table, and lets go at the last."""
    path = [page.on_table(x, y) for x, y in spots]
    steps = [("mousePressed", path[0]), *(("mouseMoved", point) for point in path[1:]),
             ("mouseReleased", path[-1])]
    for kind, (x, y) in steps:
        held = 0 if kind == "mouseReleased" else BUTTON_BITS[button]
        page.call("Input.dispatchMouseEvent", type=kind, x=x, y=y, button=button, buttons=held, clickCount=1)
    page.settle()


# The left button comes last each time, to show that the others were pressed where it matters.
with Page(1366, 768) as page:
    for button in "right", "middle":
        drag(page, button, (-10, 10), (18, 10))
        expect(page.texts(".reading, #go, .tally"), ["45°", "3.00 m/s", "Yank!"], f"the {button} button")
    drag(page, "left", (-10, 10), (18, 10))
    page.wait_until(lambda: page.texts(".tally") == ["Yank 1, 90° at 2.60 m/s: 4 of 4 in place"])

    page.go_to_table(14)
    page.press("#scissors")
    pause()
    for button in "right", "middle":
        drag(page, button, (50, 0))
        expect(page.texts(".snip b"), [], f"the {button} button")
    drag(page, "left", (50, 0))
    expect(page.texts(".snip b"), ["(50, 0)"])
