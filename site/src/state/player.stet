// Plays the fjord, or replays part of the ledger or the song, in real time.
import ../rules/fjord { Goat }
import ../rules/islands { Island }
import ../rules/ledger_replay { LedgerReplay }
import ../rules/music { Voice, time_per_step }
import ../rules/performance { Performance }
import ../rules/phrases { Note }
import ../rules/recording { Entry }
import ../rules/routes { best_route }
import ../rules/scene { GoatsOut, Scene, steps_remembered }
import ../rules/song_replay { SongReplay }
import ../sound/speaker { Speaker }
import ./ledger
import ./safekeeping
import ./songbook
import ./workshop

type Mode = paused | playing | replaying_ledger(LedgerReplay) | replaying_song(SongReplay)

var mode = Mode.paused

// The goats' own playing, which waits through a replay, and its recent notes.
var concert = Performance()
var played: List<Note> = []

// The goats that were heard in the latest step, and may still be holding a note.
var singing: List<Voice> = []

pub live is_paused = @mode is :paused
pub live is_playing = @mode is :playing
pub live is_replaying_ledger = @mode is :replaying_ledger(_)
pub live is_replaying_song = @mode is :replaying_song(_)
live is_replaying = @is_replaying_ledger or @is_replaying_song

pub live has_begun = @concert.next_step > 0
pub live prices = @concert.prices(workshop.fjord)
pub live goats_away = @concert.walks

live concert_goats = GoatsOut { step: @concert.next_step - 1, walks: @goats_away.values() }
live concert_tempo = workshop.fjord.settings.tempo

live walk_notes = @concert_goats.notes()
live new_notes = @walk_notes.filter(note => note.crossing.start == @concert_goats.step)

fn concert_scene() -> Scene {
  to_come = @walk_notes.filter(note => note.crossing.start > @concert_goats.step)
  @concert_goats.scene(@concert_tempo, @played + to_come, @new_notes)
}

live scene = match @mode {
  :replaying_ledger(replay) => replay.scene()
  :replaying_song(replay) => replay.scene()
  :paused | :playing => concert_scene()
}

// Each view reads just the part that it draws, and so is left alone when the rest changes.
pub live step = @scene.step
pub live step_time = time_per_step(@scene.tempo)
pub live notes = @scene.notes

// Every passage reads this, and there may be 500. If it came from the scene, they'd all be looked
// at again in each step of the goats' own playing.
pub live sounding_passage = if @mode is :replaying_song(replay) {
  replay.passage_id()
} else {
  none
}

// While the song plays, the goats stand where they paused.
live goats_on_map = @scene.goats else @concert_goats
pub live map_step = @goats_on_map.step
pub live walks = @goats_on_map.walks

live audible = @scene.voices.filter(voice => not is_muted(voice))

// Whoever asks for a replay wants to hear it, even if its goat is muted now.
pub fn is_muted(voice: Voice) -> Bool {
  not @is_replaying and workshop.fjord.goats.get(voice)?.is_muted == true
}

pub fn planned_route(voice: Voice, goat: Goat) -> List<Island>? {
  @concert.planned_route(workshop.fjord, voice, goat)
}

// Whether there's no way from the goat's home to its pasture.
pub fn is_stranded(goat: Goat) -> Bool { best_route(@prices, goat.home, goat.pasture) is none }

pub fn sends_goat_out_before(end: Int) -> Bool {
  @concert.sends_goat_out_before(workshop.fjord, end)
}

pub fn play_or_pause() {
  switch_to(if @is_playing { :paused } else { :playing })
}

pub fn replay_phrase(entry: Entry) {
  switch_to(:replaying_ledger(LedgerReplay([entry], entry.phrase.start())))
}

pub fn replay_from(entry: Entry) {
  switch_to(:replaying_ledger(LedgerReplay(ledger.onward_from(entry), entry.phrase.start())))
}

pub fn is_being_replayed(entry: Entry) -> Bool {
  @mode is :replaying_ledger(replay)
    and replay.entries[0].sitting == entry.sitting
    and @walks.any(
      walk => walk.voice == entry.phrase.voice and walk.start() == entry.phrase.start()
    )
}

pub fn replay_song_from(passage_id: Int) {
  at = songbook.current.position_of(passage_id) else return
  switch_to(:replaying_song(SongReplay(songbook.current.passages[at..], songbook.current.tempo)))
}

pub fn stop_replay() {
  if @is_replaying { switch_to(:paused) }
}

// Sends the goats home, and puts every toll back to its starting price.
pub fn rewind() {
  @concert = Performance()
  @played.clear()
  ledger.end_sitting()
  switch_to(if @is_playing { :playing } else { :paused })
}

fn switch_to(next: Mode) {
  Speaker.hush(Voice.all)
  @singing.clear()
  @mode = next
  keep_time()
}

task start_each_fjord_afresh {
  restart on safekeeping.successions

  rewind()
}

task stop_a_changed_song {
  restart on songbook.current

  if @is_replaying_song { switch_to(:paused) }
}

task follow_the_workshop {
  restart on workshop.fjord

  @concert.fit_to(workshop.fjord)
  Speaker.hush(@singing.filter(voice => not @audible.has(voice)))
  @singing = @singing.filter(voice => @audible.has(voice))
}

// Notes sound this long after their step is due, so they keep time even if a timer is a little
// late. After a longer stall the beat starts afresh, and doesn't rush to catch up.
const slack = 80ms

action keep_time() {
  restart if running

  if not @is_paused { Speaker.switch_on() }
  var due = Clock.monotonic()
  while not @is_paused {
    if Clock.monotonic() > due + slack { due = Clock.monotonic() }
    take_a_step(due + slack)
    due += @step_time
    await sleep(due - Clock.monotonic())
  }
}

fn take_a_step(heard_at: MonotonicTime) {
  match edit @mode {
    :replaying_ledger(replay) => replay.advance()
    :replaying_song(replay) => replay.advance()
    :paused | :playing => advance_concert()
  }

  sound_the_step(heard_at)
  if @is_playing {
    for phrase in @concert.departures() { ledger.enter(phrase, @concert_tempo) }
  }

  if @scene.is_over { @mode = :paused }
}

fn advance_concert() {
  @concert.advance(workshop.fjord)
  oldest = @concert_goats.step - steps_remembered
  @played = @played.filter(note => note.crossing.start > oldest) + @new_notes
}

fn sound_the_step(heard_at: MonotonicTime) {
  @singing = @audible
  for sound in @scene.sounds {
    if is_muted(sound.note.voice) { continue }
    delay = max(heard_at - Clock.monotonic(), 0s)
    Speaker.play(sound.note.voice, sound.note.crossing.pitch, sound.length, delay)
  }
}
