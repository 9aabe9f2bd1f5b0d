import test_tabs { css, open_tab }

test "the cushion is drawn as the sitter compresses it" with test_tabs {
  tab = open_tab("/")
  expect tab.attribute(css("#scene-0 .side-view .cushion"), "y") == "400"
  expect tab.attribute(css("#scene-0 .side-view .cushion"), "height") == "71"
}

test "the furniture is drawn at its measured size" with test_tabs {
  tab = open_tab("/")
  expect tab.attribute(css("#scene-1 .apron"), "y") == "620"
  expect tab.attribute(css("#scene-1 .apron"), "height") == "100"
  expect tab.attribute(css("#scene-2 .jamb + .jamb"), "x") == "413"
  expect tab.count(css(".guessed-furniture")) == 1
    and tab.count(css("#scene-3 .guessed-furniture")) == 1
}
