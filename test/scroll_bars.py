#!/usr/bin/env -S python3 -B
"""A double click cuts one snip, even if the first brings a scroll bar that moves the table."""
from chromium import Page, expect

for width, height in (1366, 768), (1440, 790):
    with Page(width, height) as page:
        page.go_to_table(14)
        page.yank()
        page.press("#scissors")
        spot, was = page.on_table(50, 0), page.box("#stage")
        page.press_at(spot, spot)
        assert page.box("#stage") != was, "the table didn't move, so this tests nothing"
        expect(page.texts("#scissors, .snip b"), ["Scissors 1 left", "(50, 0)"], f"at {width} by {height}")
