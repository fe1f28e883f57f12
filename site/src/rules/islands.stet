// Islands, and the spans of water between them.
import json { Json }

pub const most_islands = 20

// An island is known by its name's place in the alphabet.
pub type Island = Int where 0 <= it < most_islands

const names: List<Text> = [
  "Alder", "Birch", "Cairn", "Dell", "Eider", "Fern", "Gorse", "Heather", "Ivy", "Juniper",
  "Kelp", "Lichen", "Moss", "Nettle", "Otter", "Puffin", "Quartz", "Rowan", "Sorrel", "Thistle",
]

expect names.size == most_islands and names == names.sorted()

pub fn name_of(island: Island) -> Text { names[island] }

// The place for a bridge. It's the same span whichever end you start from.
pub data Span is Json { first: Island, second: Island } where first <= second

pub fn Span.new(a: Island, b: Island) -> Span {
  claim (result.first, result.second) == (a, b) or (result.first, result.second) == (b, a)

  if a <= b { Span { first: a, second: b } } else { Span { first: b, second: a } }
}

pub fn Span.touches(self, island: Island) -> Bool { @first == island or @second == island }

pub fn Span.label(self) -> Text { "{name_of(@first)}–{name_of(@second)}" }

expect Span(2, 0).label() == "Alder–Cairn"
