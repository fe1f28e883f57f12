import ../helpers { entry_of, note_count, passage_of }
import ./music { Tempo }

test "passages and repeats follow one another, without the goats that are left out" {
  var song = Song()
  song.add(passage_of(:morning_crossing, 1, 3))
  expect length_text(song.length()) == "0:08"
  song.add(passage_of(:morning_crossing, 6, 6))
  song.repeat(0, 2)
  song.set_left_out(1, :bass, true)
  song.move(1, -1)

  whole = written_out(song.passages, song.tempo)
  expect (note_count(whole), whole.steps(), length_text(song.length())) == (42, 2 * 40, "0:19")
  expect whole.part(:bass)[0].start == 2 * 8 and whole.part(:bass)[7].start == 2 * 24
  expect note_count(written_out(song.passages[1..], song.tempo)) == 36
}

test "a song may last exactly five minutes, and no longer" {
  var song = Song()
  song.add(passage_of(:two_ways_round, 1, 15))
  song.repeat(0, 8)
  expect song.length() == 5m and length_text(song.length()) == "5:00"
  expect song.add(passage_of(:two_ways_round, 1, 1)) fails :too_long

  song.remove(0)
  song.add(passage_of(:two_ways_round, 1, 16))
  song.repeat(1, 7)
  expect song.repeat(1, 8) fails :too_long
  expect song.passages[0].times == 7 and length_text(song.length()) == "4:40"
}

// A passage of an even number of beats, with a short note at each end.
fn lasting(beats: Int, tempo: Tempo) -> Sheet {
  entry = entry_of(:melody, [0, 2 * beats - 3], steps_each: 1, tempo: tempo)
  Sheet.between([entry], entry.phrase, entry.phrase)
}

test "five minutes is exact at a tempo whose steps aren't" {
  tempo = 2 * each(25..=100)
  var song = Song()
  song.add(lasting(tempo, tempo))
  song.repeat(0, 5)
  expect song.length() == 5m
  expect song.add(lasting(2, 200)) fails :too_long
}

test "a song that would be too long by less than a millisecond is refused" {
  // These come to 300.00007 seconds.
  var song = Song()
  song.add(lasting(128, 126))
  song.add(lasting(18, 97))
  expect song.add(lasting(528, 139)) fails :too_long
}

expect [0s, 499ms, 500ms, 59.5s, 65s].map(length_text) == ["0:00", "0:00", "0:01", "1:00", "1:05"]

test "a save is refused if it's too long, or a goat has two notes at once" {
  var song = Song()
  song.add(lasting(100, 100))
  saved = json.encode(song)
  expect json.try_decode<Song>(saved) == song
  for (sound, damaged) in [(`"times":1`, `"times":6`), (`"start":197`, `"start":0`)] {
    expect json.try_decode<Song>(saved.replace(sound, damaged)) is none
  }
}

// The song that the tempo's cases begin with, of 44 notes in 44 beats.
fn two_tunes() -> Song {
  var song = Song()
  song.add(passage_of(:morning_crossing, 6, 6))
  song.add(passage_of(:morning_crossing, 1, 3))
  song.add(passage_of(:two_ways_round, 3, 3))
  song.set_left_out(0, :bass, true)
  song.repeat(1, 2)
  song
}

test "a tempo changes only how fast the song goes, and As played has its own tempos again" {
  var song = two_tunes()
  as_played = written_out(song.passages, song.tempo)
  expect song.tempo is none and as_played.tempos == List.filled(80, 126) + List.filled(8, 96)
  for tempo in 50..=200 {
    song.set_tempo(tempo)
    whole = written_out(song.passages, song.tempo)
    expect whole.tempos == List.filled(88, tempo)
    expect Voice.all.all(voice => whole.part(voice) == as_played.part(voice))
    expect song.length().micros() == (44 * 60_000_000).ceil_div(tempo)
  }

  song.set_tempo(none)
  expect written_out(song.passages, song.tempo) == as_played
}

test "a passage that's added later goes at the song's tempo, and keeps its own" {
  var song = two_tunes()
  song.set_tempo(88)
  song.add(passage_of(:round_in_the_mist, 2, 3))
  whole = written_out(song.passages, song.tempo)
  expect note_count(whole) == 66 and whole.tempos == List.filled(2 * 54, 88)
  expect length_text(song.length()) == "0:37"

  song.set_tempo(none)
  expect written_out(song.passages, song.tempo).tempos[2 * 44..] == List.filled(2 * 10, 84)
  expect length_text(song.length()) == "0:29"
}

test "a tempo that would take the song past five minutes is refused, and so is As played" {
  var song = Song()
  song.add(lasting(100, 100))
  song.repeat(0, 4)
  expect song.set_tempo(79) fails :too_long
  expect song.tempo is none
  song.set_tempo(80)
  expect song.length() == 5m
  expect song.add(lasting(2, 200)) fails :too_long
  expect song.repeat(0, 5) fails :too_long

  // As played, this would last eight minutes.
  song.set_tempo(160)
  song.repeat(0, 8)
  expect song.length() == 5m
  expect song.set_tempo(none) fails :too_long
  expect song.tempo == 160
  song.repeat(0, 5)
  song.set_tempo(none)
  expect song.length() == 5m
}

test "a save is judged at its tempo, which has to be from 50 to 200" {
  var song = Song()
  song.set_tempo(200)
  song.add(lasting(100, 50))
  song.repeat(0, 8)
  saved = json.encode(song)
  expect json.try_decode<Song>(saved) == song
  for damaged in ["159", "null", "201", "0"] {
    expect json.try_decode<Song>(saved.replace(`"tempo":200`, `"tempo":` + damaged)) is none
  }
}
