// What "How to play" says.
import test_tabs { css, open_tab }

with test_tabs

test "the help gives the prices, and the rules that they depend on" {
  tab = open_tab("/")
  tab.click("How to play")
  expect tab.has_text(css("#worths"), "$10 after one firing")
  expect tab.has_text(css("#worths"), "$14, $17, $20, $22, $24, $25.")
  expect tab.has_text(css("dialog"), "A scoop that brings new trays can't be taken back")
  expect tab.has_text(
    css("dialog"),
    "7 firings at most, and the last of them waits for a full panel",
  )
  expect tab.has_text(css("#about-supplies"), "costs $5, its second $10, its third $15")
  expect tab.has_text(css("#about-starting-over"), "brings back its first three trays")
}
