import test_tabs { css, open_tab }
import ../helpers { enter, marked, open_route, open_with_tamsin_bay_ticked, refuel_first }

with test_tabs

test "the sheet's totals add up" {
  tab = open_tab("/")
  tab.click("Too much fuel")
  expect tab.texts(css(".totals dd")) == [
    "60,000 t", "The load line", "Wheat, 1.25 m³/t", "0.50 m", "60,000 t", "60,000 t",
    "2,992 miles", "9.6 days at 13.0 knots",
    "1,974 t",  // 74 t at Kestrel Sound, and 1,900 t at Halfway Rock.
    "318 t with 10% margin", "100 t", "100 t",
  ]
}

test "the sheet has a row for each call, and marks the one that limits her" {
  tab = open_tab("/")
  expect tab.texts(css("#call-table tbody tr")) == [
    "Port Sorrel – +34,501 t 150 → 263 t 2.97 m → 9.81 m 13.00 m brackish 3.19 m",
    "Halfway Rock 1,917 – 100 → 309 t 9.67 m → 9.71 m 16.00 m salt 6.29 m",
    "Tamsin Bay 1,855 −6,901 t 152 → 152 t 9.68 m → 8.33 m 12.50 m salt 2.82 m",
    "Miller’s Reach 612 −27,600 t 100 → 100 t 8.50 m → 2.98 m 9.00 m fresh 0.50 m",
  ]
  expect tab.texts(css("#call-table .limit"))[0] == "Miller’s Reach"
}

test "the sheet marks just the call whose fuel comes first, and its small print says why" {
  tab = open_with_tamsin_bay_ticked()
  expect marked(tab)
    == ["Tamsin Bay 1,855 −6,901 t 100 → 152 t Fuel first 9.67 m → 8.33 m 12.50 m salt 2.82 m"]
  expect tab.has_text(
    css(".small-print"),
    "She discharges before she refuels, except at a call that’s marked “Fuel first”.",
  )
}

test "the sheet has the water under her keel at halfway, and fits a small laptop" {
  tab = open_route("An order in tons")
  refuel_first(tab, "Cape Lantern", "Fill tanks")
  expect marked(tab) == [
    "Cape Lantern 2,991 −20,000 t 100 → 2,000 t Fuel first 12.21 m → 9.27 m 15.50 m salt 2.98 m",
  ]
  tab.resize(1050, 800)
  expect not tab.overflows_horizontally(css("#call-table"))
}

test "the holds are listed as they are with the whole load aboard" {
  tab = open_tab("/")
  expect tab.texts(css("#hold-table tbody tr"))[0] == "No. 1 8,200 m³ 8,000 t 5,773 t 88%"
  tab.click("A closed hold")
  expect tab.texts(css("#hold-table tbody tr"))[2..4]
    == ["No. 3 14,500 m³ 13,000 t 13,000 t 36%", "No. 4 13,600 m³ 13,000 t Closed 0%"]
}

test "the sheet gives the order with its range and, by tons, each call's least and most" {
  tab = open_tab("/")
  tab.click("An order in tons")
  expect tab.texts(css(".totals > div"))[12..]
    == ["Order 55,000 t, 10% more or less", "Order’s range 49,500 to 60,500 t"]
  expect tab.texts(css("#parcel-table tbody tr")) == [
    "Amberly – – +40,782 t",
    "Kestrel Sound – 15,000 t +15,000 t",
    "Cape Lantern 20,000 t 20,000 t −20,000 t",
    "Tamsin Bay 25,000 t – −35,782 t",
  ]
  for button in ["Long Harvest", "Route", "By shares"] { tab.click(button) }
  expect tab.count(css(".totals > div")) == 14 and tab.count(css("#parcel-table")) == 0
}

test "a refused voyage has no sheet" {
  tab = open_tab("/")
  expect tab.is_visible("Preliminary voyage sheet")
  for hold in 1..=5 { tab.click("Use hold {hold}") }
  expect not tab.is_visible("Preliminary voyage sheet")
}

test "the lowest fuel may be above the reserve" {
  tab = open_tab("/")
  tab.click("Route")
  tab.type("Fuel at Port Sorrel", "Fill tanks")
  expect tab.texts(css(".totals dd"))[8..] == ["1,350 t", "372 t with 10% margin", "150 t", "100 t"]
}

test "no column is cut off on a small laptop" {
  tab = open_tab("/")
  tab.resize(1050, 800)
  expect not tab.overflows_horizontally(css("#call-table"))
}

test "every ship's hold table fits the sheet on a phone, and so do the calls' tons" {
  tab = open_tab("/")
  tab.resize(390, 800)
  for button in [
    "Oats", "Little Tern", "Marigold", "Prairie Star", "Long Harvest", "A closed hold",
    "An order in tons",
  ] {
    tab.click(button)
    expect not tab.overflows_horizontally(css("#hold-table"))
  }

  tab.click("Route")
  enter(tab, "At most at Kestrel Sound", "100000")
  expect not tab.overflows_horizontally(css("#parcel-table"))
}

test "the deadweight can't wrap apart from its unit" {
  expect open_tab("/").has_text(css(".sheet hgroup"), "38,375\u{a0}t deadweight")
}
