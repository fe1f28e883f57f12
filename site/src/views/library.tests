import test_tabs { BrowserTab, css, open_tab, wait }
import ../helpers { open_tune, sign_of, tolls_shown }

with test_tabs

fn own_work() -> BrowserTab {
  tab = open_tune(:two_ways_round)
  tab.click(sign_of("Alder–Birch"))
  tab.type("Starting toll", "7")
  tab
}

fn shared_link(tab: BrowserTab) -> Text {
  tab.click("Share")
  link = tab.copied() else panic("nothing was copied")
  "/#{link.cut('#').1 else panic("the link has no fragment")}"
}

test "a friend gets the same fjord from a link, and keeps their changes to it" {
  friend = open_tab(shared_link(own_work()), browser: "friend")
  expect tolls_shown(friend) == "7 1 5 4"
  friend.click("Add an island")
  friend.reload()
  expect friend.count(css(".island")) == 5 and friend.count(css("dialog")) == 0
}

test "a link or a tune replaces the player's own work only after a yes" {
  tab = own_work()
  link = shared_link(tab)
  tab.type("Starting toll", "8")
  tab.visit(link)
  tab.click("Cancel")
  expect tolls_shown(tab) == "8 1 5 4"

  tab.click("Tunes")
  tab.click("Open water")
  tab.click("Replace it")
  expect tolls_shown(tab) == ""
  tab.click("Undo")
  expect tolls_shown(tab) == "8 1 5 4"
}

test "a link that's been cut short is refused" {
  tab = open_tab(shared_link(own_work()).first_bytes(200), browser: "friend")
  expect tab.is_visible("That link is damaged, so its fjord can't be opened.")
  expect tab.count(css(".island")) == 12
}

test "undoing the opening of a tune doesn't bring that tune's tolls along" {
  tab = open_tune(:two_ways_round)
  tab.click("Play")
  wait(4s)
  tab.click("Pause")
  tab.click("Undo")
  expect tolls_shown(tab) == "1 1 1 1 1 1 2 4 3 3 2 3 6 4 6 3 3 2"
}

test "replaced work can be brought back, though another tab has opened a link since" {
  link = shared_link(open_tab("/", browser: "friend"))
  tab = own_work()
  for button in ["Tunes", "Open water", "Replace it"] { tab.click(button) }
  _ = open_tab(link)
  expect tab.is_disabled("Undo")
  for button in ["Tunes", "Your fjord 1"] { tab.click(button) }
  expect tolls_shown(tab) == "7 1 5 4"
}

type Step = build | open_a_tune | undo | redo | build_in_another_tab

test "every fjord that the player agreed to replace can be had again" (steps: [Step; 8]) {
  set_time_limit(120s)
  (tab, other) = (own_work(), open_tab("/"))
  var replaced = List<Text>()
  for step in [Step.open_a_tune] + steps[..] {
    match step {
      :build => tab.click("Add an island")
      :undo => tab.press("ctrl+z")
      :redo => tab.press("ctrl+shift+z")
      :build_in_another_tab => other.click("Add an island")
      :open_a_tune => {
        link = shared_link(tab)
        for button in ["Tunes", "Open water"] { tab.click(button) }
        if not tab.is_visible("Replace it") { continue }
        tab.click("Replace it")
        if not replaced.has(link) { replaced.push(link) }
      }
    }
  }

  expect replaced.size > 0
  for i, link in replaced {
    for button in ["Tunes", "Your fjord {i + 1}"] { tab.click(button) }
    if tab.is_visible("Replace it") { tab.click("Replace it") }
    expect shared_link(tab) == link
  }
}
