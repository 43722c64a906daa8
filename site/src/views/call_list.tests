import test_tabs { css }
import ../helpers { enter, moves, open_route, ports_called, type_in_menu, verdict }

with test_tabs

test "calls are put in another order by the keys" {
  tab = open_route("A shallow river")
  tab.press_in(css(".calls li:last-child button:not(.icon)"), "space")
  tab.press("up")
  tab.press("space")
  expect verdict(tab) == ["27,548 t", "Depth at Miller’s Reach"]  // The leg after it burns 52 t.
}

test "a card whose port was changed takes entries for the new port, and can be moved" {
  tab = open_route("A shallow river")
  tab.click("By tons")
  tab.type("Change Miller’s Reach", "Cape Lantern")
  enter(tab, "At least at Cape Lantern", "7000")
  enter(tab, "Depth at Cape Lantern", "14")
  tab.press_in("Move Cape Lantern", "space")
  for key in ["up", "space"] { tab.press(key) }

  expect tab.texts(css("#call-table tbody tr:nth-child(3) > :is(:nth-child(1), :nth-child(6))"))
    == ["Cape Lantern", "14.00 m salt"]
  expect moves(tab)[2] == "−7,000 t"
}

test "a card can be moved once a change of its port has been undone" {
  tab = open_route("A shallow river")
  type_in_menu(tab, "Tamsin Bay", "Cape")
  expect ports_called(tab)[2] == "Cape Lantern"
  tab.click("Undo")
  tab.press_in("Move Tamsin Bay", "space")
  for key in ["down", "space"] { tab.press(key) }

  expect ports_called(tab)[2..] == ["Miller’s Reach", "Tamsin Bay"]
  expect tab.value("Share at Tamsin Bay") == "20" and verdict(tab)[0] == "27,548 t"
}
