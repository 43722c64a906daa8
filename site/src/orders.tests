// An order sets the least and the most that she may offer.
import test_tabs { css, open_tab, wait }
import ./helpers { moves, order, verdict }

with test_tabs

test "an order's most limits the load, and the ports share that" {
  tab = open_tab("/")
  order(tab, "32333", more_or_less: "5")
  expect verdict(tab) == ["33,949 t", "The order"]
  expect tab.texts(css(".reason, .blame")) == ["The order is for 30,717 to 33,949 t."]
  expect tab.texts(css(".setting small")).has("That’s 30,717 to 33,949 t")
  expect moves(tab) == ["+33,949 t", "–", "−6,790 t", "−27,159 t"]
  expect tab.count(css(".suggestions li")) == 0 and tab.count(css("#call-table .limit")) == 0
  expect tab.has_text(css(".findings"), "She carries all that the order or the ports allow.")
}

test "the order wins a tie with a depth" {
  tab = open_tab("/")
  order(tab, "34501")
  expect verdict(tab) == ["34,501 t", "The order"]
  expect tab.texts(css(".reason")) == ["The order is for exactly 34,501 t."]
  expect tab.texts(css(".binding")) == ["The order 34,501 t", "Depth at Miller’s Reach 34,501 t"]
}

test "an order that she can't meet is refused with its shortfall" {
  tab = open_tab("/")
  order(tab, "38000", more_or_less: "5")
  expect verdict(tab) == [
    "No offer",
    "The order needs 36,100 t, and the depth at Miller’s Reach allows 34,501 t, which is 1,599 t short.",
  ]
  expect tab.texts(css(".suggestions li")) == [
    "Send Long Harvest instead No more time at sea 39,900 t Apply",
    "Divide by tons Only if the ports agree to that split 38,066 t Apply",
    "Find 9.30 m at Miller’s Reach Only if a tide or another berth really has it 36,376 t Apply",
  ]
  tab.click("Oats")
  expect verdict(tab)[1]
    == "The order needs 36,100 t, and hold volume would allow 25,126 t, which is 10,974 t short."
}

test "spare fuel is blamed for a shortfall, but not once the order is met" {
  tab = open_tab("/")
  tab.click("Too much fuel")
  order(tab, "61000")
  expect tab.texts(css(".load, .reason, .blame")) == [
    "No offer",
    "The order needs 61,000 t, and the load line allows 60,000 t, which is 1,000 t short.",
    "Filling the tanks at Halfway Rock puts 1,706 t more fuel aboard than she needs at that point.",
  ]
  order(tab, "60000")
  expect verdict(tab) == ["60,000 t", "The order"] and tab.count(css(".blame")) == 0
}

test "an order follows Undo and Redo, reaches another tab, and lasts until an example is opened" {
  (tab, other) = (open_tab("/"), open_tab("/"))
  order(tab, "30000", more_or_less: "5")
  tab.click("Undo")
  expect verdict(tab)[0] == "30,000 t"
  tab.click("Undo")
  expect verdict(tab)[0] == "34,501 t" and tab.value("Order") == ""
  for _ in 0..2 { tab.click("Redo") }
  wait(1s)
  expect (other.value("Order"), other.value("More or less")) == ("30000", "5")
  tab.reload()
  expect verdict(tab) == ["31,500 t", "The order"]
  tab.click("A shallow river")
  expect (tab.value("Order"), tab.value("More or less")) == ("", "0")
}
