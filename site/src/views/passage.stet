// One passage of the song, with the controls that arrange it.
import icons { Icon }
import widgets/dialog
import ../rules/music { Voice, beats_text }
import ../rules/phrases { Crossing }
import ../rules/song { Passage, most_times }
import ../state/player
import ../state/songbook
import ./icon_button { IconButton }

action ask_to_remove(id: Int, number: Int) {
  skip if running

  if await dialog.confirm(
    "Remove passage {number}?",
    detail: "Undo won't bring it back.",
    accept: "Remove it",
    is_destructive: true,
  ) {
    songbook.remove(id)
  }
}

pub view PassageCard(passage: Passage, number: Int, is_last: Bool) {
  live goats = passage.sheet.goats()

  <div
    class="passage"
    role="group"
    aria-label="Passage {number}"
    aria-current={player.sounding_passage == passage.id}
  >
    <div class="line">
      <h3>"{number}. " <span class="beats">"{beats_text(passage.sheet.steps())} beats"</span></h3>
      <IconButton label="Play from passage {number}" on.click={player.replay_song_from(passage.id)}>
        <Icon name={icons.play}/>
      </IconButton>
      // These keep the focus when the passage reaches an end, as a disabled button wouldn't.
      <IconButton
        label="Move passage {number} earlier"
        aria-disabled={number == 1}
        on.click={songbook.move(passage.id, -1)}
      >
        <Icon name={icons.arrow_up}/>
      </IconButton>
      <IconButton
        label="Move passage {number} later"
        aria-disabled={is_last}
        on.click={songbook.move(passage.id, 1)}
      >
        <Icon name={icons.arrow_down}/>
      </IconButton>
      <IconButton label="Remove passage {number}" on.click={ask_to_remove(passage.id, number)}>
        <Icon name={icons.trash_2}/>
      </IconButton>
    </div>
    <div class="line">
      <Picture passage={passage}/>
      <select
        aria-label="Times to play passage {number}"
        value={passage.times}
        on.change={songbook.repeat(passage.id, value)}
      >
        for times in 1..=most_times { <option value="{times}">"{times}×"</option> }
      </select>
    </div>
    <div class="line choices">
      for voice in @goats {
        is_heard = not passage.left_out.has(voice)
        <button
          class="singer small voice-{voice.name}"
          aria-label="{voice.goat} in passage {number}"
          aria-pressed={is_heard}
          on.click={songbook.set_left_out(passage.id, voice, is_heard)}
        >
          {voice.goat}
        </button>
      }
      if @goats.all(voice => passage.left_out.has(voice)) { <i class="muted">"A rest"</i> }
    </div>
  </div>
}

// The picture is stretched to fit, with a unit for each step and each semitone.
view Picture(passage: Passage) {
  live pitches = Voice.all.flat_map(voice => passage.sheet.part(voice).map(note => note.pitch))
  live top = (@pitches.max() else 0) + 4
  live bottom = (@pitches.min() else 0) - 4

  <svg
    class="picture"
    viewBox="0 {-@top} {passage.sheet.steps()} {@top - @bottom}"
    preserveAspectRatio="none"
    role="img"
    aria-label={@pitches.size.with_noun("note", "notes")}
  >
    for voice in passage.sheet.goats() {
      <path
        class="voice-{voice.name}"
        class.left-out={passage.left_out.has(voice)}
        d={passage.sheet.part(voice).map(stroke_of).join("")}
      />
    }
  </svg>
}

// It stops a little short, which parts it from a next note of the same pitch.
fn stroke_of(note: Crossing) -> Text { "M{note.start} {-note.pitch}h{note.steps - 1}.8" }
