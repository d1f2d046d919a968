import test_tabs { css, open_tab }

test "the board and the memo last from one click to the next" with test_tabs {
  tab = open_tab("/")
  tab.click("Move")
  tab.click("Move")
  expect tab.texts(css("p")) == ["moves: 2", "occurrences: 2", "memo: 7"]
  tab.click("Save")
  tab.click("Undo")
  expect tab.texts(css("p")) == ["moves: 1", "occurrences: 1", "memo: nothing"]
  expect tab.texts(css("h2")) == ["saved after: [2]"]
}
