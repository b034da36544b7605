#!/usr/bin/env python3
"""Goes on from test/graphics_reset.py. After `stet build`, run it with SITE=site/tmp/site."""
import os
import sys

sys.dont_write_bytecode = True
sys.path.insert(0, os.path.join(os.path.dirname(__file__), "../test"))
from chromium import Tab, expect, open_browser
from graphics_reset import ACCELERATED, expect_alike, expect_all_to_come_back, pictures

with open_browser(*ACCELERATED) as browser:
    tab = Tab(browser)
    tab.lay(0, 13)

    # Each of the other screens, and a scoop that's shown on the square that it's aimed at.
    tab.run("document.querySelector('#square-13').dispatchEvent(new FocusEvent('focus'))")
    expect(lambda: len(pictures(tab, "#square-13 canvas")), 1)
    expect_all_to_come_back(tab)
    tab.click("Orders")
    expect_all_to_come_back(tab)
    tab.click("Close")

    # Moves that are made while the browser can't draw have to show once it can.
    browser.call("Browser.crashGpuProcess")
    tab.lay(13, 16)
    tab.click("#fire")
    expect(lambda: len(pictures(tab, "#priced, #heat")) == 1 and tab.texts("#offer") != [], True)
    witness = Tab(browser)
    expect_alike(lambda: pictures(witness), tab)
    witness.close()

    tab.click("Sell", "Gallery")
    expect(lambda: len(pictures(tab, "dialog canvas")), 1)
    expect_all_to_come_back(tab)
