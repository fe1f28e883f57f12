// The panel where the song is arranged, played and saved.
import ../rules/music { beats_text }
import ../rules/song { length_text }
import ../state/songbook

pub view SongPanel() {
  live passages = songbook.current.passages

  <section class="song panel stack" aria-label="Song" tabindex="-1">
    <header class="row">
      <h2>"Song"</h2>
      <span class="length muted">{length_text(songbook.current.length())}</span>
    </header>
    if @passages.is_empty() {
      <p class="muted">
        "Keep the good parts here. Play for a while, then pick two rows of the ledger, or one row twice."
      </p>
    } else {
      <ul>
        for passage in @passages {
          <li class="beats">"{beats_text(passage.sheet.steps())} beats"</li>
        }
      </ul>
    }
  </section>
}
