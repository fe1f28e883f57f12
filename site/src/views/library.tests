import random
import test_tabs { BrowserTab, css, open_tab, wait }
import ../helpers { choose, open_tune, open_while_frozen, play_until, sign_of, thaw, tolls_shown }

with test_tabs

fn own_work() -> BrowserTab {
  tab = open_tune(:two_ways_round)
  tab.click(sign_of("Alder–Birch"))
  tab.type("Starting toll", "7")
  tab
}

fn shared_link(tab: BrowserTab) -> Text {
  tab.click("Share")
  link = tab.copied() else panic("nothing was copied")
  "/#{link.cut('#').1 else panic("the link has no fragment")}"
}

test "a friend gets the same fjord from a link, and keeps their changes to it" {
  friend = open_tab(shared_link(own_work()), browser: "friend")
  expect tolls_shown(friend) == "7 1 5 4"
  friend.click("Add an island")
  friend.reload()
  expect friend.count(css(".island")) == 5 and friend.count(css("dialog")) == 0
}

test "a link or a tune replaces the player's own work only after a yes" {
  tab = own_work()
  link = shared_link(tab)
  tab.type("Starting toll", "8")
  tab.visit(link)
  tab.click("Cancel")
  expect tolls_shown(tab) == "8 1 5 4"

  tab.click("Tunes")
  tab.click("Open water")
  tab.click("Replace it")
  expect tolls_shown(tab) == ""
  tab.click("Undo")
  expect tolls_shown(tab) == "8 1 5 4"
}

test "a link that's been cut short is refused" {
  tab = open_tab(shared_link(own_work()).first_bytes(200), browser: "friend")
  expect tab.is_visible("That link is damaged, so its fjord can't be opened.")
  expect tab.count(css(".island")) == 12
}

test "undoing the opening of a tune doesn't bring that tune's tolls along" {
  tab = open_tune(:two_ways_round)
  tab.click("Play")
  wait(4s)
  tab.click("Pause")
  tab.click("Undo")
  expect tolls_shown(tab) == "1 1 1 1 1 1 2 4 3 3 2 3 6 4 6 3 3 2"
}

test "replaced work can be brought back, though another tab has opened a link since" {
  link = shared_link(open_tab("/", browser: "friend"))
  tab = own_work()
  for button in ["Tunes", "Open water", "Replace it"] { tab.click(button) }
  _ = open_tab(link)
  expect tab.is_disabled("Undo")
  for button in ["Tunes", "Your fjord 1"] { tab.click(button) }
  expect tolls_shown(tab) == "7 1 5 4"
}

// "Two ways round", with a fifth island.
fn five_island_link() -> Text {
  friend = open_tab("/", browser: "friend")
  for button in ["Tunes", "Two ways round", "Add an island"] { friend.click(button) }
  shared_link(friend)
}

// What Tunes says of each of the player's own fjords.
fn own_fjords(tab: BrowserTab) -> List<Text> {
  tab.click("Tunes")
  listed = tab.texts(css(".tune small"))[Tune.all.size..].map(blurb => Text(blurb.cut(',').0))
  tab.press("escape")
  listed
}

fn islands_drawn(tab: BrowserTab) -> List<Text?> {
  tab.texts(css(".island")).map(name => tab.attribute(name, "transform"))
}

test "choosing the tune that's already open only starts it over" {
  tab = open_tune(:two_ways_round)
  tab.reload()
  play_until(tab, 2)
  expect tolls_shown(tab) == "3 3 5 4"

  for button in ["Tunes", "Two ways round"] { tab.click(button) }
  expect tab.count(css("dialog")) == 0 and tolls_shown(tab) == "1 1 5 4"
  expect tab.is_disabled("Undo") and own_fjords(tab) == []
  play_until(tab, 3)
  expect tab.texts(css(".ledger tbody tr"))[0]
    == "3 Pip Theme Sitting begins G4 C5 Alder → Birch → Dell 2"
}

test "a fjord that was saved with no `replacement` opens, and is listed once it's replaced" {
  var own = Tune.two_ways_round.fjord()
  _ = own.raise_island(own.open_water() else panic("there's room"))
  tab = open_tab("/")
  tab.store(:unsent, "work", `{"fjord":` + json.encode(own) + `,"number":1}`, is_heard: false)
  tab.reload()
  expect tab.count(css(".island")) == 5 and tab.count(css(".toast")) == 0 and own_fjords(tab) == []

  other = open_tab("/")
  for button in ["Tunes", "Open water", "Replace it"] { other.click(button) }
  expect tab.count(css(".island")) == 2 and own_fjords(tab) == ["5 islands and 4 bridges"]
}

test "a fjord isn't lost if its save is erased or damaged while it's shown" {
  (save, islands, listed): (Text?, Int, List<Text>) =
    each((none, 12, ["4 islands and 4 bridges"]), (some("?"), 4, []))
  tab = own_work()
  tab.store(:unsent, "work", save)
  expect tab.count(css(".island")) == islands and own_fjords(tab) == listed
  tab.click("Add an island")
  expect tab.count(css(".island")) == islands + 1
}

test "a fjord that's replaced in another tab stays under Tunes in this one" {
  link = five_island_link()
  tab = open_tune(:open_water)
  for _ in 0..6 { tab.click("Add an island") }
  built = islands_drawn(tab)
  (is_by_link, is_frozen) = (each(true, false), each(false, true))
  address = if is_by_link { link } else { "/" }
  other = if is_frozen { open_while_frozen(tab, address: address) } else { open_tab(address) }
  if not is_by_link {
    for button in ["Tunes", "The mountain king"] { other.click(button) }
  }

  other.click("Replace it")
  if is_frozen { thaw(tab, other) }
  other.close()

  expect tab.count(css(".island")) == if is_by_link { 5 } else { 12 }
  expect own_fjords(tab) == ["8 islands and 0 bridges"]
  for button in ["Tunes", "Your fjord 1"] { tab.click(button) }
  if is_by_link { tab.click("Replace it") }
  expect islands_drawn(tab) == built
}

test "neither a ready-made piece nor building in another tab is listed under Tunes" {
  tab = open_tab("/")
  other = open_tab(five_island_link())
  expect tab.count(css(".island")) == 5 and own_fjords(tab) == []
  for button in ["Add an island", "Add an island", "Undo"] { other.click(button) }
  expect tab.count(css(".island")) == 6 and own_fjords(tab) == []
}

data Saved is json.Json { fjord: Fjord }

fn saved_fjord(tab: BrowserTab) -> Fjord {
  json.decode<Saved>(tab.stored(:unsent, "work") else panic("it's saved")).fjord
}

// All but `hear` are done in another tab. This one is frozen until it hears.
type Step = build | open_a_tune | open_a_link | undo | redo | hear

// Each time that a tab hears of a replacement, it lists what it was showing, and it lists no more.
fn expect_replaced_fjords_listed(steps: [Step]) {
  link = five_island_link()
  tab = open_tune(:open_water)
  tab.click("Add an island")
  tab.reload()
  other = open_while_frozen(tab)

  // For each step that can be undone or redone, whether it was a replacement.
  var done = List<Bool>(), undone = List<Bool>()
  var expected = List<Fjord>(), was_replaced = false
  for step in steps + [Step.hear] {
    before = saved_fjord(other)
    match step {
      :build => other.click("Add an island")
      :open_a_tune => choose(other, "Two ways round")
      :open_a_link => {
        other.visit("/elsewhere")
        other.visit(link)
        if other.is_visible("Replace it") { other.click("Replace it") }
        (done, undone) = ([], [])
      }
      :undo => if done.pop() is some(is_replacement) {
        other.click("Undo")
        undone.push(is_replacement)
      }
      :redo => if undone.pop() is some(is_replacement) {
        other.click("Redo")
        done.push(is_replacement)
        if is_replacement { was_replaced = true }
      }
      :hear => {
        shown = saved_fjord(tab)
        if was_replaced and not is_ready_made(shown) and not expected.has(shown) {
          expected.push(shown)
        }

        was_replaced = false
        thaw(tab, other)
        expect own_fjords(tab).size == expected.size
      }
    }

    if step is :build | :open_a_tune | :open_a_link and saved_fjord(other) != before {
      done.push(step != :build)
      undone.clear()
      if step != :build { was_replaced = true }
    }
  }

  for i, own in expected {
    choose(tab, "Your fjord {i + 1}")
    expect saved_fjord(tab) == own
  }
}

test "a tab lists just the fjords that were replaced while it showed them, however late it hears" {
  set_time_limit(120s)
  var dice = random.new(u64(each(0..16)))
  expect_replaced_fjords_listed(List.filled_by(12, _ => Step.all[dice.below(Step.all.size)]))
}

test "Undo and Redo in another tab hide no replacement from a frozen one" {
  set_time_limit(120s)
  expect_replaced_fjords_listed(match each("replaced again", "built on", "redone") {
    "replaced again" => [:open_a_tune, :build, :hear, :undo, :undo, :open_a_tune]
    "built on" => [:open_a_tune, :undo, :build]
    else => [:build, :open_a_tune, :hear, :undo, :hear, :redo]
  })
}

test "the tolls start over in a frozen tab, though the other undid one tune before opening the next" {
  tab = open_tab("/")
  other = open_while_frozen(tab)
  choose(other, "Two ways round")
  thaw(tab, other)
  for button in ["Play", "Pause"] { tab.click(button) }
  expect tab.is_enabled("Rewind")
  other.click("Undo")
  choose(other, "The mountain king")
  thaw(tab, other)
  expect tab.is_disabled("Rewind")
}
