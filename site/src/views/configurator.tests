import test_tabs { css, open_tab }
import ../helpers { enter, verdict }

with test_tabs

test "a cargo brings its stowage factor, which can then be changed" {
  tab = open_tab("/")
  tab.click("Oats")
  expect tab.value("Stowage factor") == "1.95"
  expect verdict(tab) == ["25,126 t", "Hold volume"]
  enter(tab, "Stowage factor", "2")
  expect verdict(tab) == ["24,500 t", "Hold volume"]
}

test "closing holds takes their room away, and another ship has hers open" {
  tab = open_tab("/")
  tab.click("Light oats")
  tab.click("Use hold 1")
  expect verdict(tab) == ["4,153 t", "Hold volume"]
  tab.click("Use hold 2")
  tab.click("Use hold 3")
  expect verdict(tab) == ["No offer", "Every hold is closed."]
  expect tab.texts(css(".viewer h2")) == ["Waiting at Amberly"]
  tab.click("Use hold 1")
  expect verdict(tab)[0] == "1,692 t"
  tab.click("Marigold")
  expect verdict(tab)[0] == "25,126 t" and tab.is_checked("Use hold 2")
}

test "speed, the margin and the reserve each trade fuel against cargo" {
  tab = open_tab("/")
  tab.click("A closed hold")
  tab.click("Use hold 4")
  tab.click("Speed & fuel")
  expect verdict(tab) == ["80,067 t", "The load line"]  // 80,510 - 100 - 343.
  tab.type("Speed", "10")
  expect verdict(tab)[0] == "80,186 t"  // 11.25 days × 18.02 t × 1.1 is just over 223 t.
  enter(tab, "Weather margin", "0")
  expect verdict(tab)[0] == "80,207 t"
  enter(tab, "Reserve", "150")
  expect verdict(tab)[0] == "80,157 t"
  enter(tab, "Starting fuel", "149")
  expect verdict(tab)
    == ["No offer", "She starts with 149 t of fuel, which is under the 150 t reserve."]
}

test "other speeds are compared with the chosen one" {
  tab = open_tab("/")
  tab.click("A closed hold")
  tab.click("Use hold 4")
  tab.click("Speed & fuel")
  tab.type("Speed", "10")
  expect tab.texts(css("#speed-table b")) == ["10.0", "11.3", "224 t", "80,186 t"]
  expect tab.texts(css("#speed-table tbody tr"))[3] == "13.0 8.7 343 t 80,067 t"
}
