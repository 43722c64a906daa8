// The steps and readings that the page's tests share.
import json
import test_tabs { BrowserTab, css, open_tab, role }
import ./rules/voyage { Voyage }

// An example, with its route on show.
pub fn open_route(example: Str) -> BrowserTab {
  tab = open_tab("/")
  for button in [example, "Route"] { tab.click(button) }

  tab
}

// "A shallow river", divided by tons, with its route on show.
pub fn open_by_tons() -> BrowserTab {
  tab = open_route("A shallow river")
  tab.click("By tons")
  tab
}

pub fn open_with_tamsin_bay_ticked() -> BrowserTab {
  tab = open_route("A shallow river")
  refuel_first(tab, "Tamsin Bay", "Just enough")
  tab
}

// She fills her tanks at Tamsin Bay before she discharges, and that's then the port that limits
// her.
pub fn open_with_tamsin_bay_shallow() -> BrowserTab {
  tab = open_route("A shallow river")
  enter(tab, "Depth at Tamsin Bay", "10.20")
  enter(tab, "Depth at Miller’s Reach", "12")
  refuel_first(tab, "Tamsin Bay", "Fill tanks")
  tab
}

pub fn enter(tab: BrowserTab, field: Str, text: Str) {
  tab.type(field, text)
  tab.press("enter")
}

// Unlike `tab.type`, this adds to what's in a field, and doesn't pick a menu's option for it.
pub fn press_keys(tab: BrowserTab, text: Str) {
  for key in text.chars {
    tab.press(if key == ' ' { "space" } else { "{key}" })
  }
}

pub fn type_in_menu(tab: BrowserTab, port: Str, name: Str) {
  tab.focus("Change {port}")
  press_keys(tab, name)
  tab.press("tab")
}

pub fn order(tab: BrowserTab, tons: Str, more_or_less: Str = "0") {
  tab.click("Ship & cargo")
  enter(tab, "Order", tons)
  enter(tab, "More or less", more_or_less)
}

pub fn add_port(tab: BrowserTab, port: Str) {
  tab.click("Add a port")
  tab.click(role(:menuitem, port))
}

pub fn refuel_first(tab: BrowserTab, port: Str, choice: Str) {
  tab.type("Fuel at {port}", choice)
  tab.click("Fuel first at {port}")
}

// The load and the limit that sets it, or else the refusal.
pub fn verdict(tab: BrowserTab) -> List<Text> { tab.texts(css(".load, .why h2, .refused .reason")) }

pub fn depth_and_water(tab: BrowserTab, port: Str) -> Text {
  "{tab.value("Depth at {port}")} {tab.value("Water at {port}")}"
}

pub fn closed_holds(tab: BrowserTab) -> List<Text> {
  tab.texts(css(".holds label:not(:has(:checked))"))
}

// The ports on the sheet, in the order of her calls.
pub fn ports_called(tab: BrowserTab) -> List<Text> {
  tab.texts(css("#call-table tbody tr > :first-child"))
}

// The cargo that the sheet has each call move.
pub fn moves(tab: BrowserTab) -> List<Text> {
  tab.texts(css("#call-table tbody tr > :nth-child(3)"))
}

// The sheet's rows that are marked "Fuel first".
pub fn marked(tab: BrowserTab) -> List<Text> {
  tab.texts(css("#call-table tbody tr", showing: "Fuel first"))
}

// The side view's title, and then the draft, the water under her keel, the cargo and the fuel.
pub fn shown(tab: BrowserTab) -> List<Text> { tab.texts(css(".viewer h2, .readings dd"))[..5] }

pub fn shown_at(tab: BrowserTab, tick: Int) -> List<Text> {
  tab.type("Moment of the voyage", "{tick}")
  shown(tab)
}

pub fn saved_voyage(tab: BrowserTab) -> Voyage {
  json.decode<Voyage>(tab.stored(:local, "voyage") else panic("nothing was saved"))
}
