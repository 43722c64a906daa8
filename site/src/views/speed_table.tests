import test_tabs { css, open_tab }
import ../helpers { enter, open_route }
import ../rules/model
import ../rules/samples
import ../rules/voyage { Tenths }

test "other speeds are compared with the chosen one" with test_tabs {
  tab = open_tab("/")
  tab.click("A closed hold")
  tab.click("Use hold 4")
  tab.click("Speed & fuel")
  tab.type("Speed", "10")
  expect tab.texts(css("#speed-table b")) == ["10.0", "11.3", "224 t", "80,186 t"]
  expect tab.texts(css("#speed-table tbody tr"))[3] == "13.0 8.7 343 t 80,067 t"
}

test "a speed that would leave her short of fuel has no offer" with test_tabs {
  tab = open_route("Too much fuel")
  for port in ["Kestrel Sound", "Halfway Rock"] { tab.type("Fuel at {port}", "No fuel") }
  tab.click("Speed & fuel")
  enter(tab, "Starting fuel", "420")
  expect tab.texts(css(".load, .blame"))
    == ["61,580 t", "Starting with 420 t puts 2 t more fuel aboard than she needs at that point."]
  expect tab.texts(css("#speed-table tbody tr > :is(:first-child, :last-child)"))[..6]
    == ["9.0", "61,580 t", "11.0", "61,580 t", "13.0", "61,580 t"]
  expect tab.texts(css("#speed-table tbody tr"))[3] == "15.0 8.3 413 t No offer"
}

test "the chosen speed and the usual four each have a row, with the model's figures" (seed: u32) {
  for planned in samples.voyages(seed, count: 5) {
    var expected = List<SpeedRow>()
    for tenths in 90..=150 {
      is_chosen = tenths == planned.knots.units
      if not is_chosen and not [90, 110, 130, 150].has(tenths) { continue }

      other = Voyage { ..planned, knots: Tenths.units(tenths) }
      load = model.greatest_load(other)
      expected.push(SpeedRow {
        knots: "{tenths / 10}.{tenths % 10}",
        days: model.days(other),
        burned: words.tons(model.total_burn(other)),
        load: if load > 0 { words.tons(load) } else { "No offer" },
        is_chosen,
      })
    }

    expect rows(planned) == expected
  }
}
