import json
import test_tabs { css, open_tab, wait }
import ./rules/offer
import ./rules/samples

with test_tabs

test "whatever moment was on show, every view has a refused ship at her first port" {
  set_time_limit(120s)
  tab = open_tab("/")
  tab.click("Route")
  offered = samples.voyages(1).filter(it => offer.fit(it) is :offered(_))
  for at, planned in offered {
    tab.store(:local, "voyage", json.encode(planned))
    wait(100ms)
    tab.type("Moment of the voyage", "{ticks.last(planned) * (at + 1) / offered.size}")
    shut = samples.with_holds_closed(planned, [1, 2, 3, 4, 5, 6, 7])
    tab.store(:local, "voyage", json.encode(shut))
    wait(100ms)

    first = planned.calls[0].port
    expect tab.texts(css(".viewer h2")) == ["Waiting at {first.title}"]
    expect tab.texts(css(".readings dd"))[2] == "0 t" and tab.count(css(".playhead, .story")) == 0
    expect tab.attribute(css(".position"), "cx") == "{first.east}"
    expect tab.attribute(css(".position"), "cy") == "{first.south}"
  }
}
