import test_tabs { css, open_tab }

with test_tabs

test "every step fits a phone" {
  set_time_limit(120s)
  tab = open_tab("/")
  tab.resize(360, 740)
  for step in ["Resident", "Home", "Chair", "Supplier list"] {
    tab.click(step)
    expect not tab.overflows_horizontally(css("html"))
  }
}
