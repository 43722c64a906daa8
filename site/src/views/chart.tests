import test_tabs { css, open_tab }
import ../helpers { open_route }

with test_tabs

test "a port that's pressed on the chart joins the course once" {
  tab = open_route("Light oats")
  for _ in 0..2 { tab.click(css(".chart text", text: "Halfway Rock")) }
  expect tab.attribute(css(".course"), "points") == "520,900 2350,1180 3300,420"
  tab.press_in("Add Tamsin Bay", "enter")
  expect tab.value("Depth at Tamsin Bay") == "12.50"
}

test "the chart follows her along a leg" {
  tab = open_tab("/")
  tab.click("Route")
  for (tick, east) in [("50", "480"), ("150", "1415"), ("700", "4320")] {
    tab.type("Moment of the voyage", tick)
    expect tab.attribute(css(".position"), "cx") == east
  }
}

test "a refusal puts her back at the first port" {
  tab = open_tab("/")
  tab.click("Route")
  tab.type("Moment of the voyage", "350")
  tab.type("Fuel at Port Sorrel", "No fuel")
  expect tab.texts(css(".viewer h2")) == ["Waiting at Port Sorrel"]
  expect tab.attribute(css(".position"), "cx") == "480"
}
