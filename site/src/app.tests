import test_tabs { css, open_tab }

test "the page shows two siblings, and the sore one has an ice pack" with test_tabs {
  tab = open_tab("/")
  expect tab.count(css(".face")) == 2 and tab.count(css(".ice-pack")) == 1
}
