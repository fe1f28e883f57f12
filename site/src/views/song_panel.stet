// The panel where the song is arranged, played and saved.
import extra/sortable { Sortable }
import ../rules/song { length_text }
import ../state/songbook
import ./passage { PassageCard }

fn number_of(id: Int) -> Int? { songbook.current.position_of(id).map(at => at + 1) }

pub view SongPanel() {
  live passages = songbook.current.passages

  <section class="song panel stack" aria-label="Song" tabindex="-1">
    <header class="row">
      <h2>"Song"</h2>
      <span class="length muted">{length_text(songbook.current.length())}</span>
    </header>
    if @passages.is_empty() {
      <p class="muted">
        "Keep the good parts here. Play for a while, then pick two rows of the ledger, or one row twice."
      </p>
    } else {
      <Sortable
        items={@passages}
        id={it => it.id}
        name={it => number_of(it.id).map(number => "passage {number}") else "a removed passage"}
        label="Passages"
        by_handle_only={true}
        on.move={songbook.move(value.id, value.to.index - value.from.index)}
      >
        view row(it) {
          number = number_of(it.id) else return
          <PassageCard passage={it} number={number} is_last={number == @passages.size}/>
        }
      </Sortable>
    }
  </section>
}
