#!/usr/bin/env -S python3 -B
"""However long the page takes over the first half of a double tap or click, on any button, it
spends, forgets and cuts just what a single one does."""
from chromium import Page, element, expect

# The page is kept busy for longer than a double press lasts, before it hears the next click.
STALL = """addEventListener('click', () => {
    const start = performance.now()
    while (performance.now() - start < 600);
}, {capture: true, once: true})"""


def click(page, selector):
    """This is no press, so the next one can't be its second half."""
    page.run(f"{element(selector)}.click()")


def end_any_yank(page):
    page.run("dispatchEvent(new Event('pagehide'))")


def yank_at_once(page):
    click(page, "#go")
    end_any_yank(page)


def at_stand_easy(page):
    click(page, "nav button:nth-child(14)")


def missed(page):
    """There are two rows in the list and both hints to take, and one snip of two is cut."""
    at_stand_easy(page)
    yank_at_once(page)
    click(page, "#scissors")
    click(page, ".prompt button")
    yank_at_once(page)


def won(page):
    page.set_pull(90, 260)
    yank_at_once(page)


def reading_help(page):
    click(page, "[aria-label='How to play']")


def outcome(page, situation, find_spots, is_slow):
    end_any_yank(page)
    page.run("localStorage.clear()")
    page.load()
    situation(page)
    spots = find_spots()
    if is_slow:
        page.run(STALL)
    page.press_at(*spots)
    return page.run("localStorage['tablecloth-stars']"), page.texts("h2, #go, .snip b")


def check(page, situation, name, find_spots):
    single = outcome(page, situation, lambda: find_spots()[:1], is_slow=False)
    double = outcome(page, situation, find_spots, is_slow=True)
    expect(double, single, f"a double {'tap' if page.touch else 'click'} on {name}")


def check_every_button(page, situation, selector):
    outcome(page, situation, lambda: [], is_slow=False)
    names = page.texts(selector)
    assert names
    for number, name in enumerate(names):
        check(page, situation, name, lambda: [page.middle(selector, number)] * 2)


def either_side_of_the_gap(page):
    x, y = page.middle("#scissors")
    edge = page.box("#scissors")["right"]
    return [(edge - 4, y), (edge + 16, y)]


with Page(390, 844, touch=True) as page:
    # Each tap on a dial's buttons, or on "Scissors", is meant to count.
    for situation in missed, won:
        check_every_button(page, situation, "aside button:not(.dial button, #scissors)")
    check(page, at_stand_easy, '"Scissors" and then "Yank!"', lambda: either_side_of_the_gap(page))

with Page(1366, 768) as page:
    check_every_button(page, missed, "#go, .hints button")
    check(page, reading_help, '"Yank!" behind the help', lambda: [page.middle("#go")] * 2)

with Page(1366, 768, touch=True) as page:
    check(page, reading_help, '"Yank!" behind the help', lambda: [page.middle("#go")] * 2)
