#!/usr/bin/env -S python3 -B
"""After the browser's graphics restart, the whole picture comes back by itself."""
from chromium import Page, expect

# Only a canvas that the GPU draws is lost. This GPU is made of software, so any machine has it.
ACCELERATED = ["--enable-gpu", "--ignore-gpu-blocklist", "--enable-gpu-rasterization",
               "--use-angle=swiftshader", "--enable-unsafe-swiftshader",
               "--disable-gpu-process-crash-limit"]


def open_game():
    return Page(800, 600, flags=ACCELERATED)


def picture(page):
    """This is from the screen, since reading a canvas's own pixels can take it off the GPU."""
    page.settle()
    box = page.box("#stage")
    area = {name: box[name] for name in ("x", "y", "width", "height")}
    return page.call("Page.captureScreenshot", clip={**area, "scale": 1})["data"]


def restart_graphics(page):
    page.run("""window.was_lost = false
        addEventListener('contextlost', () => was_lost = true, {capture: true})""")
    page.call("Browser.crashGpuProcess")
    page.wait_until(lambda: page.run("was_lost"))


def expect_all_to_come_back(page):
    before, words = picture(page), page.texts("aside")
    restart_graphics(page)
    page.wait_until(lambda: picture(page) == before, seconds=5)
    expect(page.texts("aside"), words)


with open_game() as page:
    page.go_to_table(5)
    expect_all_to_come_back(page)

with open_game() as page:
    page.go_to_table(13)
    page.press("#scissors")
    page.press_at(page.on_table(-76, 30))
    page.set_pull(90, 270)
    page.yank()
    page.press("#go")
    expect_all_to_come_back(page)
    expect(page.texts(".yanks tbody tr"), ["1 90° at 2.70 m/s (−76, 30) 3 of 4 Forget"])


def change_table(page):
    page.go_to_table(7)


def resize(page):
    page.resize(1000, 600)


def miss(page):
    page.yank()


def start_afresh(page):
    page.run("localStorage.clear()")
    page.resize(800, 600)
    page.load()


# Whatever happens while the browser can't draw, the picture ends up as it would have anyway.
with open_game() as page:
    for step in change_table, resize, miss:
        start_afresh(page)
        step(page)
        wanted = picture(page), page.texts("aside")
        start_afresh(page)
        restart_graphics(page)
        step(page)
        page.wait_until(lambda: (picture(page), page.texts("aside")) == wanted, seconds=5)

        # It does so again and again.
        expect_all_to_come_back(page)

# A browser may lose any one canvas alone, even one that isn't on the page. Chromium can't be made
# to, so this wipes each that the picture is made from, and tells the page as a browser would.
with Page(800, 600) as page:
    page.run("""window.sources = new Set()
        const draw = CanvasRenderingContext2D.prototype.drawImage
        CanvasRenderingContext2D.prototype.drawImage = function (source, ...rest) {
            sources.add(this.canvas).add(source)
            draw.call(this, source, ...rest)
        }""")
    change_table(page)
    before = picture(page)
    count = page.run("sources.size")
    assert count > 0
    for number in range(count):
        page.run(f"""{{
            const canvas = [...sources][{number}]
            sources.clear()
            canvas.getContext('2d').reset()
            canvas.dispatchEvent(new Event('contextrestored'))
        }}""")

        # The page paints again when the aim changes.
        page.set_pull(90, 300)
        page.set_pull(45, 300)
        page.wait_until(lambda: picture(page) == before, seconds=5)
