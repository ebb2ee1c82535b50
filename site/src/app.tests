import test_tabs { css, open_tab }

with test_tabs

test "the page opens on the first log" {
  expect open_tab("/").texts(css("h2")) == ["1. First Light"]
}
