// Plays the fjord, or replays part of the ledger or the song, in real time.
import ../rules/fjord { Goat }
import ../rules/islands { Island }
import ../rules/ledger_replay { LedgerReplay }
import ../rules/music { Voice, time_per_step }
import ../rules/performance { Performance }
import ../rules/phrases { Note }
import ../rules/recording { Entry }
import ../rules/song_replay { SongReplay }
import ../sound/speaker { Speaker }
import ./ledger
import ./safekeeping
import ./songbook
import ./workshop

type Mode = paused | playing | replaying_ledger(LedgerReplay) | replaying_song(SongReplay)

var mode = Mode.paused
var concert = Performance()

// The concert's notes are remembered for as long as the score could show them.
const steps_remembered = 96
var played: List<Note> = []

// The score shows this much of what's to come in the song.
const steps_foreseen = 26

// The goats that were heard in the latest step, and may still be holding a note.
var singing: List<Voice> = []

pub live is_paused = @mode is :paused
pub live is_playing = @mode is :playing
pub live is_replaying_ledger = @mode is :replaying_ledger(_)
pub live is_replaying_song = @mode is :replaying_song(_)
live is_replaying = @is_replaying_ledger or @is_replaying_song

pub live sounding_passage: Int? = if @mode is :replaying_song(song) {
  song.passage_id()
} else {
  none
}

pub live has_begun = @concert.next_step > 0
pub live prices = @concert.prices(workshop.fjord)
pub live goats_away = @concert.walks

// The step that the map shows, and the phrases of the goats that were out in it. They stand where
// they are while the song plays.
pub live map_step = if @mode is :replaying_ledger(replay) {
  replay.step
} else {
  @concert.next_step - 1
}

pub live walks = if @mode is :replaying_ledger(replay) {
  replay.walks()
} else {
  @goats_away.values()
}

// The latest step to be heard.
pub live step = if @mode is :replaying_song(song) { song.step } else { @map_step }

live tempo = match @mode {
  :replaying_ledger(replay) => replay.tempo()
  :replaying_song(song) => song.tempo()
  :paused | :playing => workshop.fjord.settings.tempo
}

pub live step_time = time_per_step(@tempo)

// The recent notes, and those that the goats who are out have still to play.
pub live notes = match @mode {
  :replaying_ledger(replay) => replay.notes_since(@step - steps_remembered)
  :replaying_song(song) => song.notes_between(@step - steps_remembered, @step + steps_foreseen)
  :paused | :playing => @played + @walk_notes.filter(note => note.crossing.start > @step)
}

live audible: List<Voice> = if @is_replaying_song {
  Voice.all
} else {
  @walks.map(phrase => phrase.voice).filter(voice => not is_muted(voice))
}

live walk_notes = @walks.flat_map(phrase => phrase.notes())

live new_notes = match @mode {
  :replaying_ledger(replay) => replay.new_notes()
  :replaying_song(song) => song.notes_between(@step, @step + 1)
  :paused | :playing => @walk_notes.filter(note => note.crossing.start == @step)
}

pub fn planned_route(voice: Voice, goat: Goat) -> List<Island>? {
  @concert.planned_route(workshop.fjord, voice, goat)
}

pub fn sends_goat_out_before(end: Int) -> Bool {
  @concert.sends_goat_out_before(workshop.fjord, end)
}

pub fn play_or_pause() {
  switch_to(if @is_playing { :paused } else { :playing })
}

pub fn replay_phrase(entry: Entry) {
  switch_to(:replaying_ledger(LedgerReplay([entry], entry.phrase.start())))
}

pub fn replay_from(entry: Entry) {
  switch_to(
    :replaying_ledger(LedgerReplay(ledger.onward_from(entry), entry.phrase.start()))
  )
}

pub fn is_being_replayed(entry: Entry) -> Bool {
  @mode is :replaying_ledger(replay)
    and replay.entries[0].sitting == entry.sitting
    and @walks.any(
      walk => walk.voice == entry.phrase.voice and walk.start() == entry.phrase.start()
    )
}

pub fn replay_song_from(passage_id: Int) {
  at = songbook.current.position_of(passage_id) else return
  switch_to(:replaying_song(SongReplay(songbook.current.passages[at..], songbook.current.tempo)))
}

pub fn stop_replay() {
  if @is_replaying { switch_to(:paused) }
}

// Sends the goats home, and puts every toll back to its starting price.
pub fn rewind() {
  @concert = Performance()
  @played.clear()
  ledger.end_sitting()
  switch_to(if @is_playing { :playing } else { :paused })
}

fn switch_to(next: Mode) {
  Speaker.hush(Voice.all)
  @singing.clear()
  @mode = next
  keep_time()
}

task start_each_fjord_afresh {
  restart on safekeeping.successions

  rewind()
}

task stop_a_changed_song {
  restart on songbook.current

  if @is_replaying_song { switch_to(:paused) }
}

task follow_the_workshop {
  restart on workshop.fjord

  @concert.fit_to(workshop.fjord)
  Speaker.hush(@singing.filter(voice => not @audible.has(voice)))
  @singing = @singing.filter(voice => @audible.has(voice))
}

// Notes sound this long after their step is due, so they keep time even if a timer is a little
// late. After a longer stall the beat starts afresh, and doesn't rush to catch up.
const slack = 80ms

action keep_time() {
  restart if running

  if not @is_paused { Speaker.switch_on() }
  var due = Clock.monotonic()
  while not @is_paused {
    if Clock.monotonic() > due + slack { due = Clock.monotonic() }
    take_a_step(due + slack)
    due += @step_time
    await sleep(due - Clock.monotonic())
  }
}

fn take_a_step(heard_at: MonotonicTime) {
  if edit @mode is :replaying_ledger(replay) {
    replay.advance()
    is_over = replay.is_over()
    sound_the_step(heard_at)
    if is_over { @mode = :paused }
  } else if edit @mode is :replaying_song(song) {
    song.advance()
    if song.is_over() { @mode = :paused } else { sound_the_step(heard_at) }
  } else {
    @concert.advance(workshop.fjord)
    sound_the_step(heard_at)
    @played = @played.filter(note => note.crossing.start > @step - steps_remembered) + @new_notes
    for phrase in @concert.departures() { ledger.enter(phrase, @tempo) }
  }
}

// Whoever asks for a replay or the song wants to hear it, even if its goat is muted now.
pub fn is_muted(voice: Voice) -> Bool {
  @mode is :paused | :playing and workshop.fjord.goats.get(voice)?.is_muted == true
}

fn sound_the_step(heard_at: MonotonicTime) {
  @singing = @audible
  for note in @new_notes {
    if is_muted(note.voice) { continue }
    delay = max(heard_at - Clock.monotonic(), 0s)
    Speaker.play(note.voice, note.crossing.pitch, length_of(note), delay)
  }
}

fn length_of(note: Note) -> Duration {
  if @mode is :replaying_song(song) {
    song.length_of(note)
  } else {
    @step_time * note.crossing.steps
  }
}
