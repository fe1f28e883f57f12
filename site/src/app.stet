// Troll Bridge Melodies: goats play the cheapest route, and trolls keep changing what that is.
import widgets/dialog
import widgets/toasts
import widgets/tooltips
import ./sound/speaker { Speaker }
import ./sound/synth { Synth }
import ./state/commands
import ./state/ledger
import ./state/player
import ./state/songbook
import ./views/chart { Chart }
import ./views/goats_panel { GoatsPanel }
import ./views/held_rows
import ./views/help { HelpButton }
import ./views/inspector { Inspector }
import ./views/library { ShareButton, TunesMenu }
import ./views/phrase_table { LedgerPanel }
import ./views/score { Score }
import ./views/settings { MusicPanel, TrollsPanel }
import ./views/song_panel { SongPanel }
import ./views/toolbar { Toolbar }
import ./views/transport { Transport }

with Speaker = Synth {}

// The ledger is cleared only after a yes.
claim before ledger.clear() { dialog.confirm returned true }

// So is a passage removed.
claim before songbook.remove(_) { dialog.confirm returned true }

view Page() {
  <held_rows.Frame class="app dark" on.keydown={commands.press(event)}>
    <header>
      <hgroup>
        <h1>"Troll Bridge Melodies"</h1>
        <p>"Goats play the cheapest route. Trolls raise the tolls. The tune has to wander."</p>
      </hgroup>
      <Transport/>
      <div class="row extras"><TunesMenu/><ShareButton/><HelpButton/></div>
    </header>
    <main>
      <section class="stage panel" aria-label="The fjord" style.--step="{player.step_time.ms()}ms">
        <Toolbar/>
        <Chart/>
        <Score/>
      </section>
      <aside class="stack">
        <Inspector/>
        <GoatsPanel/>
        <TrollsPanel/>
        <MusicPanel/>
        <SongPanel/>
      </aside>
      <LedgerPanel/>
    </main>
    <dialog.ConfirmDialog/>
    <toasts.ToastList/>
    <tooltips.Tooltips/>
  </held_rows.Frame>
}
