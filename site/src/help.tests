import test_tabs { css, open_tab, role }

with test_tabs

test "the help gives the rule and the keys, and closes again" {
  tab = open_tab("/")
  tab.click("How to play")
  expect tab.is_visible("an ear twitches if just one remaining deal fits its owner’s number.")
  expect tab.has_text(css(".shortcuts"), "Finish the round")
  tab.click("Close")
  expect not tab.is_visible(role(:dialog))
}

test "the help explains Lynx, and lists her key only when she's at the table" {
  for (name, has_lynx) in [("the-tell", false), ("three-at-the-table", true)] {
    tab = open_tab("/?case={name}")
    tab.click("How to play")
    expect tab.has_text(css(".help"), "A deal stays only if it fits all three ears.")
    expect tab.has_text(css(".shortcuts"), "See as Lynx") == has_lynx
    expect not tab.screen().lower_ascii().contains("both ears")
  }
}
