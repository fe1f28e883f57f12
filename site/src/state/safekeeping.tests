import json
import random
import test_tabs { BrowserTab, css, open_blank_tab, open_tab, wait }
import ../helpers { Listener, choose, open_tune, sign_of, tolls_shown, unheard_by }
import ../sound/speaker { Speaker }

with test_tabs, Speaker = Listener {}

test "the fjord outlasts a reload, and its tolls start over" {
  tab = open_tune(:two_ways_round)
  tab.click(sign_of("Alder–Birch"))
  tab.type("Starting toll", "2")
  tab.click("Play")
  wait(1s)
  expect tolls_shown(tab) == "4 1 5 4"
  tab.reload()
  expect tolls_shown(tab) == "2 1 5 4"
}

test "Undo and Redo go through the changes, and skip what changed nothing" {
  tab = open_tune(:two_ways_round)
  tab.click(sign_of("Alder–Birch"))
  tab.click("1 beat")
  tab.click("Remove bridge")
  tab.click("Undo")
  expect tolls_shown(tab) == "1 1 5 4"
  tab.click("Undo")
  expect tab.count(css(".sign")) == 18 and tab.is_disabled("Undo")
  for _ in 0..2 { tab.click("Redo") }
  expect tolls_shown(tab) == "1 5 4" and tab.is_disabled("Redo")
}

test "opening a tune in mid-play starts it at its own tolls" {
  tab = open_tab("/")
  tab.click("Play")
  wait(2s)
  tab.click("Tunes")
  tab.click("Two ways round")
  expect tolls_shown(tab) == "1 1 5 4"
}

test "Undo can't erase what another tab has built" {
  (first, second) = (open_tab("/"), open_tab("/"))
  first.click("Add an island")
  second.click("Add an island")
  expect first.count(css(".island")) == 14 and first.is_disabled("Undo")
}

test "a damaged save gives way to the opening tune" {
  tab = open_blank_tab()
  tab.store(:local, "fjord", `{"islands": [[0, {"x": -5, "y": 0}]]}`)
  tab.visit("/")
  expect tab.count(css(".island")) == 12
}

test "building goes on when the browser can't save" {
  tab = open_tab("/")
  if each(false, true) { tab.click("Add bells") }
  tab.set_storage_full(true)
  for _ in 0..2 { tab.click("Add an island") }
  expect tab.count(css(".island")) == 14

  tab.set_storage_full(false)
  tab.click("Add an island")
  tab.reload()
  expect tab.count(css(".island")) == 15
}

fn build_on_another_tune(tab: BrowserTab) {
  choose(tab, "Two ways round")
  tab.click("Add an island")
}

test "a tab that was frozen doesn't save its old fjord over newer work" {
  tab = open_tab("/")
  unheard_by(tab, build_on_another_tune)
  tab.click("Mute Pip")
  tab.reload()
  expect tab.count(css(".island")) == 5
}

test "no control saves anything from a fjord that's out of date" {
  tab = open_tab("/")
  for button in ["Add an island", "Add bells", "Undo"] { tab.click(button) }
  unheard_by(tab, build_on_another_tune)
  newest = tab.stored(:unsent, "work")
  match each("Undo", "Redo", "Add an island", "Sink island", "Send Pip away", "Tempo", "Tunes") {
    "Tempo" => tab.type("Tempo", "60")
    "Tunes" => for button in ["Tunes", "Open water", "Replace it"] { tab.click(button) }
    button => tab.click(button)
  }

  expect tab.stored(:unsent, "work") == newest

  // The tab has caught up, and can build on that work.
  expect tab.is_disabled("Undo") and tab.is_disabled("Redo")
  tab.click("Add an island")
  expect tab.count(css(".island")) == 6
}

test "a fjord that the page's first version saved is still there, and can be built on" {
  tab = open_blank_tab()
  tab.store(:local, "fjord", json.encode(Tune.two_ways_round.fjord()))
  tab.visit("/")
  expect tolls_shown(tab) == "1 1 5 4"
  tab.click("Add an island")
  tab.reload()
  expect tolls_shown(tab) == "1 1 5 4" and tab.count(css(".island")) == 5
}

test "a tab of the page's first version is followed, until this one has saved a fjord" {
  tab = open_tab("/")
  tab.store(:local, "fjord", json.encode(Tune.two_ways_round.fjord()))
  expect tab.count(css(".island")) == 4
  tab.click("Add an island")
  tab.store(:local, "fjord", json.encode(Tune.open_water.fjord()))
  expect tab.count(css(".island")) == 5 and tab.is_enabled("Undo")
}

fn map_drawn(tab: BrowserTab) -> Text { tab.texts(css(".island, .sign")).join(" ") }

type Step = build | open_a_tune | undo | redo | build_in_another_tab

test "every fjord that the player agreed to replace can be had again" {
  set_time_limit(120s)
  var dice = random.new(u64(each(0..12)))
  (tab, other) = (open_tune(:two_ways_round), open_tab("/"))
  tab.click("Add an island")
  var replaced = List<Text>()
  for step in [Step.open_a_tune] + List.filled_by(8, _ => Step.all[dice.below(Step.all.size)]) {
    match step {
      :build => tab.click("Add an island")
      :undo => tab.press("ctrl+z")
      :redo => tab.press("ctrl+shift+z")
      :build_in_another_tab => other.click("Add an island")
      :open_a_tune => {
        drawn = map_drawn(tab)
        for button in ["Tunes", "Open water"] { tab.click(button) }
        if not tab.is_visible("Replace it") { continue }
        tab.click("Replace it")
        if not replaced.has(drawn) { replaced.push(drawn) }
      }
    }
  }

  expect replaced.size > 0
  for i, drawn in replaced {
    choose(tab, "Your fjord {i + 1}")
    expect map_drawn(tab) == drawn
  }
}

test "the player is told if the saved fjord can't be read, and only then" {
  notice = "Your saved fjord couldn't be read, so this is another."
  tab = open_tab("/")
  expect not tab.is_visible(notice)
  if each(true, false) { tab.store(:unsent, "work", "?") } else { tab.store(:local, "fjord", "?") }
  tab.reload()
  expect tab.is_visible(notice)
  tab.click("Add an island")
  tab.reload()
  expect not tab.is_visible(notice)
}
