#!/usr/bin/env python3
"""Restarts Chromium's graphics process, which wipes every canvas, as a driver's reset would."""
import sys

sys.dont_write_bytecode = True
from chromium import Tab, expect, open_browser

# Only a canvas that the graphics process draws can be lost. This one needs no graphics card.
ACCELERATED = ["--use-gl=angle", "--use-angle=swiftshader", "--enable-unsafe-swiftshader",
               "--ignore-gpu-blocklist", "--enable-gpu-rasterization", "--disable-gpu-process-crash-limit"]


def pictures(tab, selector="canvas"):
    """The colors at 18 by 12 points of each canvas, which is nine to a square of a panel."""
    # They're read from a copy, since Chromium stops accelerating a canvas that's often read.
    return tab.run(f"""[...document.querySelectorAll({selector!r})].map(canvas => {{
        const pen = new OffscreenCanvas(18, 12).getContext('2d', {{ willReadFrequently: true }})
        pen.drawImage(canvas, 0, 0, 18, 12)
        return [...pen.getImageData(0, 0, 18, 12).data]
    }})""")


def is_alike(before, after):
    """After a reset, Chromium may draw in another way, which shades edges a little differently."""
    return sum(abs(a - b) for a, b in zip(before, after)) < len(before)


def reset_graphics(tab):
    tab.run("""{
        window.restored = new Set()
        document.addEventListener('contextrestored', event => restored.add(event.target), true)
    }""")
    tab.browser.call("Browser.crashGpuProcess")
    expect(lambda: tab.run("[...document.querySelectorAll('canvas')].every(it => restored.has(it))"), True)


def expect_all_to_come_back(tab):
    """Every canvas on the page, whatever it shows, has to look as it did before a reset."""
    expect(lambda: all(any(picture) for picture in pictures(tab)), True)
    before = pictures(tab)
    reset_graphics(tab)
    expect(lambda: [is_alike(*pair) for pair in zip(before, pictures(tab))], [True] * len(before))


def squares_changed(before, after):
    points = [at // 4 for at, (a, b) in enumerate(zip(before, after)) if a != b]
    return sorted({point // 54 * 6 + point % 18 // 3 for point in points})


with open_browser(*ACCELERATED) as browser:
    tab = Tab(browser)
    tab.lay(0, 12)
    tab.fire()
    expect(lambda: len(pictures(tab, "#priced")), 1)
    expect_all_to_come_back(tab)

    [before] = pictures(tab, "#board > .painting")
    tab.lay(12, 13)
    expect(lambda: squares_changed(before, pictures(tab, "#board > .painting")[0]), [12])

    # Each of the other screens, and a scoop that's shown on the square that it's aimed at.
    tab.run("document.querySelector('#square-13').dispatchEvent(new FocusEvent('focus'))")
    expect(lambda: len(pictures(tab, "#square-13 canvas")), 1)
    expect_all_to_come_back(tab)
    tab.click("Orders")
    expect_all_to_come_back(tab)
    tab.click("Close")

    # Moves that are made while the browser can't draw have to show once it can.
    browser.call("Browser.crashGpuProcess")
    tab.lay(13, 16)
    tab.click("#fire")
    expect(lambda: len(pictures(tab, "#priced, #heat")) == 1 and tab.texts("#offer") != [], True)
    witness = Tab(browser)
    expect(lambda: len(pictures(witness)), len(pictures(tab)))
    expect(lambda: all(map(is_alike, pictures(witness), pictures(tab))), True)
    witness.close()

    tab.click("Sell", "Gallery")
    expect(lambda: len(pictures(tab, "dialog canvas")), 1)
    expect_all_to_come_back(tab)
