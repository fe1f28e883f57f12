import ./performance { Performance }

// Which variation the melody plays in each of its phrases.
fn form_of(tune: Tune, steps: Int) -> List<Int> {
  map = tune.fjord()
  var playing = Performance(), form = List<Int>()
  for _ in 0..steps {
    playing.advance(map)
    for phrase in playing.departures() {
      if phrase.voice == :melody { form.push(phrase.variation) }
    }
  }

  form
}

test "each tune opens with its theme, wanders off, and is still coming back much later" {
  form =
    form_of(each(Tune.morning_crossing, :two_ways_round, :mountain_king, :round_in_the_mist), 2000)
  expect form[0] == 0
  for part in [form[1..12], form[form.size - 20..]] {
    expect part.has(0) and part.any(variation => variation > 0)
  }
}

expect form_of(:open_water, 16).is_empty()
