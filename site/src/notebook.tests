// An operator works the page at random, and notes each figure that they enter. The page has to
// agree with that notebook after every step.
import random { Rng }
import test_tabs { BrowserTab, css, open_tab, wait }
import ./helpers { add_port, enter }
import ./rules/cargoes { Cargo, Hundredths }
import ./rules/examples { Example }
import ./rules/ports { Port }
import ./rules/vessels { Vessel }
import ./rules/water { Water }

with test_tabs

// This has the figure for each port's field and for each cargo, and an entry for each closed hold.
type Notebook = Map<Text, Text>

fn notebook_of(example: Example) -> Notebook {
  var notebook = Map<Text, Text>()
  for port in Port.all {
    notebook["Depth at {port.title}"] = "{port.depth}"
    notebook["Water at {port.title}"] = port.water.name
  }

  for cargo in Cargo.all { notebook[cargo.label] = "{cargo.stowage}" }

  if example == :shallow_river { notebook["Depth at Miller’s Reach"] = "9.00" }
  if example == :closed_hold { notebook["Long Harvest hold 4"] = "closed" }
  notebook
}

fn ports_on_chart(tab: BrowserTab) -> List<Port> {
  called = tab.texts(css(".chart .called text"))
  Port.all.filter(port => called.has(port.title))
}

fn ship_chosen(tab: BrowserTab) -> Text { tab.texts(css(".vessels :has(> :checked) b"))[0] }

fn cargo_chosen(tab: BrowserTab) -> Str {
  goods = tab.texts(css(".cargoes :has(> :checked)"))[0]
  Cargo.all.first_where(cargo => goods.starts_with(cargo.label))?.label else panic("one is chosen")
}

table Section | label: Str {
  route       | "Route"
  ship        | "Ship & cargo"
}

fn expect_agreement(tab: BrowserTab, section: Section, notebook: Notebook) {
  match section {
    :route => {
      screen = tab.screen()
      for port in ports_on_chart(tab) {
        for label in ["Depth at {port.title}", "Water at {port.title}"] {
          shown = screen.cut_text("<{label}: \"").1?.cut('"').0
          expect (label, shown) == (label, notebook.get(label))
        }
      }
    }
    :ship => {
      ship = ship_chosen(tab)
      closed =
        List.filled_by(7, at => "{at + 1}").filter(hold => notebook.has("{ship} hold {hold}"))
      expect (ship, tab.texts(css(".holds label:not(:has(:checked))"))) == (ship, closed)
      cargo = cargo_chosen(tab)
      expect (cargo, tab.value("Stowage factor")) == (cargo, notebook[cargo])
    }
  }
}

type ShipEdit = choose_ship | hold | choose_cargo | stowage

fn edit_ship(tab: BrowserTab, edit notebook: Notebook, edit rng: Rng) {
  match ShipEdit.all[rng.below(ShipEdit.all.size)] {
    :choose_ship => tab.click(Vessel.all[rng.below(Vessel.all.size)].title)
    :hold => {
      hold = rng.between(1, 3)
      noted = "{ship_chosen(tab)} hold {hold}"
      if notebook.swap_remove(noted) is none { notebook[noted] = "closed" }
      tab.click("Use hold {hold}")
    }
    :choose_cargo => tab.click(["Oats", "Wheat", "Iron ore"][rng.below(3)])
    :stowage => {
      factor = "{Hundredths.units(rng.between(30, 300))}"
      notebook[cargo_chosen(tab)] = factor
      enter(tab, "Stowage factor", factor)
      tab.press("tab")
    }
  }
}

type RouteEdit = depth | water | replace_port | remove_port | add_from_menu | add_from_chart

fn edit_route(tab: BrowserTab, edit notebook: Notebook, edit rng: Rng) {
  called = ports_on_chart(tab)
  port = called[rng.below(called.size)].title

  // Choosing among few ports makes each come back often.
  unused = Port.all.reversed().filter(other => not called.has(other))
  other = unused.get(rng.below(2))?.title
  match RouteEdit.all[rng.below(RouteEdit.all.size)] {
    :depth => {
      notebook["Depth at {port}"] = "{Hundredths.units(rng.between(700, 1_400))}"
      enter(tab, "Depth at {port}", notebook["Depth at {port}"])
      tab.press("tab")
    }
    :water => {
      water = Water.all[rng.below(Water.all.size)]
      notebook["Water at {port}"] = water.name
      tab.type("Water at {port}", water.label)
    }
    :replace_port => tab.type("Change {port}", other else return)
    :remove_port => if called.size > 2 { tab.click("Remove {port}") }
    :add_from_menu => add_port(tab, other else return)
    :add_from_chart => tab.press_in("Add {other else return}", "enter")
  }
}

fn apply_a_suggestion(tab: BrowserTab, edit notebook: Notebook, edit rng: Rng) {
  offered = tab.texts(css(".suggestions li > span"))
  if offered.is_empty() { return }

  at = rng.below(offered.size)
  if offered[at].words().list() is ["Find", depth, ..] {
    port = Port.all.first_where(it => offered[at].contains(it.title)) else panic("it names a port")
    notebook["Depth at {port.title}"] = depth
  }

  if offered[at].starts_with("Use every hold") {
    ship = tab.texts(css(".promise .eyebrow"))[0].cut_text(" can ").0
    notebook.retain((noted, _) => not noted.starts_with(ship))
  }

  tab.click(css(".suggestions li:nth-child({at + 1}) button"))
}

test "a figure changes only by an entry, a suggestion that names it, an example, Undo or Redo" {
  set_time_limit(120s)
  var rng = random.new(each(1, 2, 3))
  var tab = open_tab("/"), other_tab = open_tab("/")

  // These are the notebooks that Undo and Redo can reach.
  var history: List<Notebook> = [notebook_of(:shallow_river)]
  var at = 0
  for turn in 0..60 {
    section = Section.all[turn / 15 % 2]
    if turn % 15 == 0 { tab.click(section.label) }
    var notebook = copy history[at]
    saved = tab.stored(:local, "voyage")
    match rng.below(20) {
      0 | 1 => if at > 0 {
        tab.click("Undo")
        at -= 1
      }
      2 | 3 => if at < history.size - 1 {
        tab.click("Redo")
        at += 1
      }
      4 | 5 => {
        // Either way, there's nothing left to undo.
        if rng.chance(0.5) { tab.reload() } else { (tab, other_tab) = (other_tab, tab) }
        wait(100ms)
        tab.click(section.label)
        history = [notebook]
        at = 0
      }
      step => {
        if step == 6 {
          example = Example.all[rng.below(Example.all.size)]
          tab.click(example.label)
          notebook = notebook_of(example)
        } else if step < 10 {
          apply_a_suggestion(tab, edit notebook, edit rng)
        } else if section == :route {
          edit_route(tab, edit notebook, edit rng)
        } else {
          edit_ship(tab, edit notebook, edit rng)
        }

        if tab.stored(:local, "voyage") != saved {
          at += 1
          history.truncate(at)
          history.push(notebook)
        }
      }
    }

    expect_agreement(tab, section, history[at])
  }
}
