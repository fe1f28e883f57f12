// Explains the rules and the keys.
import icons { Icon }
import widgets/dialog
import widgets/shortcuts
import ../rules/music { fastest_tempo, slowest_tempo }
import ../state/commands { show_help }

pub view HelpButton() {
  <button class="ghost" on.click={show_help(true)}><Icon name={icons.book_open}/> "Help"</button>
  if commands.is_help_open {
    <dialog.Dialog class="help" aria-label="Help" on.close={show_help(false)}>
      <div class="stack">
        <header class="row">
          <h2>"The law of the fjord"</h2>
          <button class="end" on.click={show_help(false)}>"Done"</button>
        </header>
        <div class="columns">
          <div class="stack"><Laws/></div>
          <shortcuts.Sheet commands={commands.all()}/>
        </div>
        <h2>"Making a song"</h2>
        <SongGuide/>
        <p class="muted">
          "On the map, Tab goes to each island and troll, Enter selects it, and the arrows move an island. "
          "In the song, Space lifts a passage by its handle, the arrows move it, and Space puts it down."
        </p>
      </div>
    </dialog.Dialog>
  }
}

view Laws() {
  <p>
    <b>"Goats are thrifty. "</b>
    "Each walks from its hut to its flag by the route that's cheapest as it leaves, and sings the "
    "bridges on the way. Where equally cheap routes part, it turns to the island that's first in the "
    "alphabet. With no route, it waits in silence."
  </p>
  <p>
    <b>"Trolls are greedy. "</b>
    "After each crossing, the toll goes up. A troll who's left waiting takes off a quarter of what "
    "it has added, rounded up, again and again until it dozes off at the starting toll."
  </p>
  <p>
    <b>"So the tune wanders. "</b>
    "Write your theme on cheap bridges, and build dearer ways round for its variations."
  </p>
  <p>
    <b>"But the theme comes back. "</b>
    "When a goat has played twelve variations in a row and is about to leave again, the trolls on its "
    "theme relent. They drop straight to their starting tolls, so the goat takes its theme."
  </p>
}

view SongGuide() {
  <p>
    <b>"Pick the good parts. "</b>
    "Press the scissors on two rows of the ledger, or on one row twice, and all that the goats played "
    "there joins the song as a passage. The rows have to be from one sitting, which lasts until the "
    "tolls start over."
  </p>
  <p>
    <b>"Arrange them. "</b>
    "Move a passage, have it play up to eight times, or press a goat's name to leave it out or bring "
    "it back. A song can last five minutes. Undo is only for the fjord."
  </p>
  <p>
    <b>"Give it one tempo. "</b>
    "Type a Song tempo from {slowest_tempo} to {fastest_tempo} and press Enter, and the whole song "
    "goes at that, here and in its files. Press As played, and each passage has its own tempos again. "
    "Either is refused if the song would then last over five minutes. The fjord's Tempo slider has "
    "nothing to do with it."
  </p>
  <p>
    <b>"Play it and keep it. "</b>
    "Play from the start or from any passage, and save it as MIDI or WAV. This browser keeps the song, "
    "whatever you do to the ledger or the fjord. Share's links don't carry it."
  </p>
}
