#!/usr/bin/env python3
"""Looks at the panel with forced colors on, which a page test can't turn on."""
import sys

sys.dont_write_bytecode = True
from chromium import Tab, expect, open_browser


def set_colors(tab, is_forced, scheme):
    tab.call("Emulation.setEmulatedMedia", features=[
        {"name": "forced-colors", "value": "active" if is_forced else "none"},
        {"name": "prefers-color-scheme", "value": scheme},
        {"name": "prefers-reduced-motion", "value": "reduce"},
    ])


def seams(tab):
    """What's on the screen across each of the 38 seams, as the red of seven pixels."""
    tab.run("Promise.all(document.getAnimations().map(it => it.finished.catch(() => {})))")
    png = tab.call("Page.captureScreenshot")["data"]
    return tab.run(f"""(async () => {{
        const screen = await createImageBitmap(new Blob([Uint8Array.from(atob({png!r}), it => it.charCodeAt())]))
        const pen = new OffscreenCanvas(screen.width, screen.height).getContext('2d')
        pen.drawImage(screen, 0, 0)
        const reds = (...area) => [...pen.getImageData(...area).data].filter((_, at) => at % 4 == 0)
        return [...document.querySelectorAll('.square')].flatMap((square, at) => {{
            const box = square.getBoundingClientRect()
            return [
                ...at % 6 < 5 ? [reds(box.right - 3, box.top + box.height / 4, 7, 1)] : [],
                ...at < 18 ? [reds(box.left + box.width / 4, box.bottom - 3, 1, 7)] : [],
            ]
        }})
    }})()""")


def expect_seams_as_usual(tab, scheme):
    """Page tests show that just the cracks are painted, so it's enough that no seam looks any different."""
    def changed_seams():
        set_colors(tab, False, scheme)
        usual = seams(tab)
        set_colors(tab, True, scheme)
        return [seam for seam, (a, b) in enumerate(zip(usual, seams(tab))) if a != b]

    tab.run("document.activeElement.blur()")
    expect(changed_seams, [])


with open_browser() as browser:
    tab = Tab(browser)

    # Fired, loose and bare squares together, and then a full panel.
    for laid, fired in (0, 8), (10, 24):
        tab.lay(laid, fired)
        tab.fire()
        if fired < 24:
            tab.lay(fired, fired + 2)
        for scheme in "light", "dark":
            expect_seams_as_usual(tab, scheme)
