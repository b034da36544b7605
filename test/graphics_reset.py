#!/usr/bin/env python3
"""Restarts Chromium's graphics process, which wipes every canvas, as a driver's reset would."""
import sys

sys.dont_write_bytecode = True
from chromium import Tab, expect, open_browser

# Only a canvas that the graphics process draws can be lost. This one needs no graphics card.
ACCELERATED = ["--use-gl=angle", "--use-angle=swiftshader", "--enable-unsafe-swiftshader",
               "--ignore-gpu-blocklist", "--enable-gpu-rasterization", "--disable-gpu-process-crash-limit"]


def pictures(tab, selector="canvas"):
    """Cuts each canvas six by four, like a panel, and adds up each square's red, green, blue and opacity."""
    # They're read from a copy, since Chromium stops accelerating a canvas that's often read.
    return tab.run(f"""[...document.querySelectorAll({selector!r})].map(canvas => {{
        const pen = new OffscreenCanvas(600, 400).getContext('2d', {{ willReadFrequently: true }})
        pen.drawImage(canvas, 0, 0, 600, 400)
        return Array.from({{ length: 24 }}, (_, square) => {{
            const [left, top] = [square % 6 * 100, Math.floor(square / 6) * 100]
            const bytes = pen.getImageData(left, top, 100, 100).data, sums = [0, 0, 0, 0]
            for (let at = 0; at < bytes.length; at++) sums[at % 4] += bytes[at]
            return sums
        }})
    }})""")


def squares_changed(before, after):
    """This leaves out rounding, and the odd grain that spills over an edge, but not one crack."""
    return [square for square, (old, new) in enumerate(zip(before, after))
            if sum(abs(a - b) for a, b in zip(old, new)) > 0.001 * sum(old)]


def expect_alike(read_before, tab):
    def changes():
        before, after = read_before(), pictures(tab)
        return len(after) - len(before), [changed for changed in map(squares_changed, before, after) if changed]

    expect(changes, (0, []))


def reset_graphics(tab):
    tab.run("""{
        window.restored = new Set()
        document.addEventListener('contextrestored', event => restored.add(event.target), true)
    }""")
    tab.browser.call("Browser.crashGpuProcess")
    expect(lambda: tab.run("[...document.querySelectorAll('canvas')].every(it => restored.has(it))"), True)


def expect_all_to_come_back(tab):
    """Every canvas on the page, whatever it shows, has to look as it did before a reset."""
    expect(lambda: all(any(map(any, picture)) for picture in pictures(tab)), True)
    before = pictures(tab)
    reset_graphics(tab)
    expect_alike(lambda: before, tab)


if __name__ == "__main__":
    with open_browser(*ACCELERATED) as browser:
        tab = Tab(browser)
        tab.lay(0, 12)
        tab.fire()
        expect(lambda: len(pictures(tab, "#priced")), 1)
        expect_all_to_come_back(tab)

        [before] = pictures(tab, "#board > .painting")
        tab.lay(12, 13)
        expect(lambda: squares_changed(before, pictures(tab, "#board > .painting")[0]), [12])
