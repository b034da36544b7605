#!/usr/bin/env python3
"""A page test can only fill all of a tab's storage. Here the game and the gallery fail apart."""
import sys
import time

sys.dont_write_bytecode = True
from chromium import Tab, expect, open_browser


def set_gallery_full(tab, is_full):
    quota = {"quotaSize": 1} if is_full else {}
    tab.call("Storage.overrideQuotaForOrigin", origin=tab.browser.origin, **quota)


def set_game_full(tab, is_full):
    tab.run("""
        for (let size = 1 << 23, filler = ''; size >= 1; size >>= 1) {
            try { localStorage.filler = filler + 'x'.repeat(size); filler = localStorage.filler } catch {}
        }""" if is_full else "delete localStorage.filler")


def open_two_tabs(browser):
    """Both show one tray laid, in a browser that can't save its gallery."""
    first = Tab(browser)
    set_gallery_full(first, True)
    first.lay(0, 4)
    second = Tab(browser)
    expect(lambda: second.texts("#laid"), ["4 of 24"])
    return first, second


def expect_one_sale(tab, price, laid):
    """Gives the gallery room, and sees what a reload then brings back."""
    set_gallery_full(tab, False)
    time.sleep(6)
    tab.load()
    expect(lambda: tab.texts("#earned, #laid"), [f"{price} earned", laid])
    tab.click("Gallery")
    expect(lambda: tab.texts("dialog hgroup p"), [f"1 panel sold, for {price}"])


# A sale that's saved only with the game outlasts the next move of a tab whose save had failed.
with open_browser() as browser:
    first, second = open_two_tabs(browser)
    set_game_full(first, True)
    first.lay(4, 5)
    expect(lambda: first.texts("#laid"), ["5 of 24"])
    set_game_full(first, False)
    expect(lambda: second.run("'filler' in localStorage"), False)

    second.lay(4, 24)
    second.fire()
    second.click("Sell")
    [price] = second.texts("#paid")
    second.click("Next order")
    second.lay(0, 1)
    expect(lambda: first.texts("#earned, #order h2, #laid"), [f"{price} earned", "Poppy Field", "1 of 24"])
    second.close()
    first.lay(1, 2)
    expect_one_sale(first, price, "2 of 24")

# A sale that could be saved nowhere goes into the other tab's save, and outlasts its own tab.
with open_browser() as browser:
    first, second = open_two_tabs(browser)
    set_game_full(first, True)
    first.fire()
    first.click("Sell")
    [price] = first.texts("#paid")
    set_game_full(first, False)
    expect(lambda: second.run("'filler' in localStorage"), False)

    second.lay(4, 5)
    for tab in first, second:
        expect(lambda: tab.texts("#earned, #paid"), [f"{price} earned", price])
    first.close()
    second.click("Next order")
    expect_one_sale(second, price, "0 of 24")
