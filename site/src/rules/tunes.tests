import codec
import json
import sha256
import ../helpers { play_from_start }
import ./fjord { Greed, Patience }
import ./phrases { Phrase }

fn part_of(played: [Phrase], voice: Voice) -> List<Phrase> {
  played.filter(it => it.voice == voice)
}

// Which variation the melody plays in each of its phrases.
fn form_of(tune: Tune, steps: Int) -> List<Int> {
  part_of(play_from_start(tune.fjord(), steps), :melody).map(phrase => phrase.variation)
}

test "each tune opens with its theme, wanders off, and is still coming back much later" {
  form =
    form_of(each(Tune.morning_crossing, :two_ways_round, :mountain_king, :round_in_the_mist), 2000)
  expect form[0] == 0
  for part in [form[1..12], form[form.size - 20..]] {
    expect part.has(0) and part.any(variation => variation > 0)
  }
}

expect form_of(:open_water, 16).is_empty()

test "wherever the sliders are, no goat of any tune plays thirteen variations in a row" (
  tune: Tune,
  greed: Greed,
  patience: Patience,
) {
  var map = tune.fjord()
  map.settings = Settings { greed, patience }
  played = play_from_start(map, 800)
  for voice in Voice.all {
    part = part_of(played, voice)
    for end in 13..=part.size {
      expect part[end - 13..end].any(phrase => phrase.title() == "Theme")
    }
  }
}

// The numbers of the phrases that are the theme, counting from 1.
fn themes_in(part: [Phrase]) -> List<Int> {
  List.filled_by(part.size, i => i + 1).filter(number => part[number - 1].variation == 0)
}

fn leaving_with(played: [Phrase], first: Phrase, voice: Voice) -> Phrase {
  part_of(played, voice).first_where(it => it.start() == first.start())
    else panic("it didn't leave")
}

test "the opening theme comes back with Patience 3, and the bass gets the lower price too" {
  var map = Tune.morning_crossing.fjord()
  map.settings.patience = 3
  played = play_from_start(map, 800)
  melody = part_of(played, :melody)
  expect themes_in(melody[..30]) == [1, 14, 17, 23, 29]
  expect [14, 17].map(number => melody[number - 1].fare()) == [6, 14]
  bass = leaving_with(played, melody[13], :bass)
  expect bass.route_text() == "Kelp → Heather → Eider → Birch → Dell" and bass.fare() == 11
}

test "the opening theme keeps coming back with Greed 2" {
  var map = Tune.morning_crossing.fjord()
  map.settings.greed = 2
  melody = part_of(play_from_start(map, 1400), :melody)
  expect themes_in(melody[..60]) == [1, 8, 10, 23, 36, 40, 42, 46, 59]
  expect [23, 36, 59].map(number => melody[number - 1].fare()) == [6, 6, 6]
}

test "in the mist, the trolls relent for the bells, and the melody's theme is cheaper for it" {
  played = play_from_start(Tune.round_in_the_mist.fjord(), 300)
  bells = part_of(played, :bells)
  expect themes_in(bells[..14]) == [1, 14] and bells[13].fare() == 6
  melody = leaving_with(played, bells[13], :melody)
  expect melody.title() == "Theme" and melody.fare() == 8
}

// No goat is ever due in these tunes, so the digests are those of trolls who never relent.
test "a tune whose themes come back by themselves is left alone" {
  (tune, digest) = each(
    (Tune.morning_crossing, "00dd98721f90b42e"),
    (Tune.two_ways_round, "8b924f72cb082f27"),
    (Tune.mountain_king, "bbb5e6ef51de609c"),
  )

  played = json.encode(play_from_start(tune.fjord(), 2000))
  expect codec.hex(sha256.sha256(played)).starts_with(digest)
}
