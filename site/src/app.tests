import test_tabs { open_tab }
import ./rig { headline }

with test_tabs

test "the page opens on the example's curve" {
  expect headline(open_tab("/")) == "The cabin booms at 3,425 rpm"
}
