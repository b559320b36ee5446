import test_tabs { css, open_tab }

with test_tabs

test "the page opens with the example drive" {
  expect open_tab("/").texts(css(".summary"))[0] == "2,301 samples over 115.0 s"
}
