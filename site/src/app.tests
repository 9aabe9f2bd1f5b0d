import test_tabs { css, open_tab }

test "the cushion is drawn as the sitter compresses it" with test_tabs {
  tab = open_tab("/")
  expect tab.attribute(css(".side-view .cushion"), "y") == "400"
  expect tab.attribute(css(".side-view .cushion"), "height") == "71"
}
