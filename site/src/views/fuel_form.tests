import test_tabs { open_tab }
import ../helpers { enter, verdict }

with test_tabs

test "speed, the margin and the reserve each trade fuel against cargo" {
  tab = open_tab("/")
  tab.click("A closed hold")
  tab.click("Use hold 4")
  tab.click("Speed & fuel")
  expect verdict(tab) == ["80,067 t", "The load line"]  // 80,510 - 100 - 343.
  tab.type("Speed", "10")
  expect verdict(tab)[0] == "80,186 t"  // 11.25 days × 18.02 t × 1.1 is just over 223 t.
  enter(tab, "Weather margin", "0")
  expect verdict(tab)[0] == "80,207 t"
  enter(tab, "Reserve", "150")
  expect verdict(tab)[0] == "80,157 t"
  enter(tab, "Starting fuel", "149")
  expect verdict(tab)
    == ["No offer", "She starts with 149 t of fuel, which is under the 150 t reserve."]
}
