// The panel where the song is arranged, played and saved.
import browser
import icons { Icon }
import extra/sortable { Sortable }
import widgets/toasts
import ../rules/midi { sheet_as_midi }
import ../rules/music { fastest_tempo, slowest_tempo }
import ../rules/song { length_text, written_out }
import ../sound/studio { save_wav }
import ../state/player
import ../state/songbook
import ./passage { PassageCard }

fn number_of(id: Int) -> Int? { songbook.current.position_of(id).map(at => at + 1) }

fn play_or_stop() {
  if player.is_replaying_song { return player.stop_replay() }
  if songbook.current.passages.first() is some(first) { player.replay_song_from(first.id) }
}

fn save_as_midi() {
  bytes = sheet_as_midi(written_out(songbook.current.passages, songbook.current.tempo))
  Files.download(File([Uint8Array(bytes)], "troll-bridge-song.mid"))
}

const time_to_ring_out = 3s

action save_as_wav() {
  skip if running

  report_no_wav.stop()
  cues = written_out(songbook.current.passages, songbook.current.tempo).cues()
  length = songbook.current.length() + time_to_ring_out
  if not await save_wav(cues, length, "troll-bridge-song.wav") { report_no_wav() }
}

// Only a toast with a button goes when its caller is stopped. This one's is blank, and style.css
// hides it.
action report_no_wav() {
  restart if running

  _ = await toasts.show_with_button(
    "The WAV file couldn't be made.",
    "",
    kind: :error,
    duration: 0s,
  )
}

pub view SongPanel() {
  live passages = songbook.current.passages

  <section class="song panel stack" aria-label="Song" tabindex="-1">
    <header class="row">
      <h2>"Song"</h2>
      <span class="length muted">{length_text(songbook.current.length())}</span>
      // Stop takes the focus only once it's clicked. If it did as it's pressed, a tempo that had
      // just been typed would stop the song, and the click would then start it again.
      <button
        id="play-song"
        class="end"
        disabled={@passages.is_empty()}
        on.mousedown={if player.is_replaying_song { event.prevent_default() }}
        on.click={
          play_or_stop()
          Window.focus("play-song")
        }
      >
        if player.is_replaying_song {
          <Icon name={icons.square}/> "Stop song"
        } else {
          <Icon name={icons.play}/> "Play song"
        }
      </button>
    </header>
    <TempoField/>
    <div class="row">
      <button class="small" disabled={@passages.is_empty()} on.click={save_as_midi()}>
        <Icon name={icons.download}/> "Save MIDI"
      </button>
      <button
        class="small"
        disabled={@passages.is_empty()}
        aria-busy={save_as_wav.running}
        on.click={save_as_wav()}
      >
        <Icon name={icons.download}/> if save_as_wav.running { "Making WAV…" } else { "Save WAV" }
      </button>
      <span class="sr-only" role="status">
        if save_as_wav.running { "Making the WAV file" }
      </span>
    </div>
    if @passages.is_empty() {
      <p class="muted">
        "Keep the good parts here. Play for a while, then pick two rows of the ledger, or one row twice."
      </p>
    } else {
      <Sortable
        items={@passages}
        id={it => it.id}
        name={it => number_of(it.id).map(number => "passage {number}") else "a removed passage"}
        label="Passages"
        by_handle_only={true}
        on.move={songbook.move(value.id, value.to.index - value.from.index)}
      >
        view row(it) {
          number = number_of(it.id) else return
          <PassageCard passage={it} number={number} is_last={number == @passages.size}/>
        }
      </Sortable>
    }
  </section>
}

// The number is typed, since a finger can't pick one of 151 on a slider. A blank is As played.
view TempoField() {
  live tempo = songbook.current.tempo

  <div class="tempo">
    <label>
      <span>"Song tempo " <span class="unit muted">"beats a minute"</span></span>
      <input
        type="number"
        inputmode="numeric"
        aria-label="Song tempo"
        min={slowest_tempo}
        max={fastest_tempo}
        placeholder="{slowest_tempo} to {fastest_tempo}"
        value={@tempo}
        on.change={songbook.set_tempo(value)}
      />
    </label>
    <button aria-pressed={@tempo is none} on.click={songbook.set_tempo(none)}>"As played"</button>
  </div>
}
