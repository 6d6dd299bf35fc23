#!/usr/bin/env -S python3 -B
"""On a slow phone, a double tap on "Next table" spends nothing, and a fresh tap still yanks."""
import time

from chromium import Page, expect, pause


def double_tap_next_table(page, next_name):
    expect(page.texts("#go"), ["Next table"])
    page.press("#go", times=2)
    page.wait_until(lambda: page.texts("h2") == [next_name])
    time.sleep(1)
    expect(page.texts("#go, .tally, .yanks"), ["Yank!"], f"after a double tap that led to {next_name}")


with Page(390, 844, touch=True) as page:
    page.go_to_table(18)
    page.yank()
    for _ in range(2):
        page.press(".hints button")
        pause()
    page.yank()

    page.call("Emulation.setCPUThrottlingRate", rate=6)
    double_tap_next_table(page, "Chef's Surprise No. 1")
    page.yank()
    expect(page.texts(".tally"), ["Yank 1, 45° at 3.00 m/s: 0 of 5 in place"])

    page.set_pull(146, 219)
    page.yank()
    double_tap_next_table(page, "Chef's Surprise No. 2")
