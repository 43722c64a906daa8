import test_tabs { css, open_tab }

with test_tabs

test "each limit is listed with the load that it would allow, tightest first" {
  tab = open_tab("/")
  expect tab.texts(css(".ladder li")) == [
    "Depth at Miller’s Reach 34,501 t",
    "The load line 38,066 t",
    "Hold volume 39,200 t",
    "Depth at Tamsin Bay 46,423 t",    // 56,375 - 9,800 - 152.
    "Depth at Port Sorrel 48,127 t",   // 58,190 - 9,800 - 263.
    "Depth at Halfway Rock 64,203 t",  // 74,312 - 9,800 - 309.
  ]
  expect tab.count(css(".binding")) == 1
  expect tab.attribute(css(".ladder li:nth-child(2) .bar"), "style") == "width: 66.2%;"
}
