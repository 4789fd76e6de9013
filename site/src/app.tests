import test_tabs { open_tab }

with test_tabs

test "an unknown address offers a way back" {
  expect open_tab("/nowhere").is_visible("Go to the overview")
}
