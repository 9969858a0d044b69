import test_tabs { css, open_tab, wait }

test "the page opens on a sunset" with test_tabs {
  tab = open_tab("/")
  wait(100ms)
  (zenith, horizon) =
    (tab.color_at(css(".panorama"), 640.0, 2.0), tab.color_at(css(".panorama"), 640.0, 230.0))
  expect zenith.b > zenith.r and horizon.r > horizon.b
}
