import test_tabs { open_tab, role }

test "the page shows the whale" with test_tabs {
  expect open_tab("/").is_visible(role(:img, "A mosaic of a whale"))
}
