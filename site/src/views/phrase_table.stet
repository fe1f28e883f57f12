// The ledger's table, with the latest sitting first, and its newest phrase at the top.
import browser
import fields
import icons { Icon }
import extra/data_table { FilterOption, Query }
import widgets/dialog
import ../rules/midi { midi_file }
import ../rules/music { Voice, pitch_name }
import ../rules/phrases { Phrase }
import ../rules/recording { Entry }
import ../state/ledger
import ../state/picking
import ../state/player
import ./bridge { hue_of }
import ./held_rows
import ./icon_button { IconButton }

pub data Line { number: Int, entry_key: Text, opens_sitting: Bool }
pub Line is fields.Fields

live columns = [
  data_table.column("number", "No.", sortable: false),
  data_table.column("goat", "Goat", sortable: false, options: Voice.all.map(voice => FilterOption {
    value: voice.name,
    label: voice.goat,
  })),
  data_table.column("phrase", "Phrase", has_data: false),
  data_table.column("notes", "Notes and route", cell_class: "wrap", has_data: false),
  data_table.column("fare", "Coins", numeric: true, has_data: false),
  data_table.actions_column("Replay or pick", width: 148),
]

var query = Query { page_size: 10 }

// The positions in the listed keys of the phrases that pass the filter.
live matches = {
  voices = @query.filter_values("goat").filter_map(name => Voice.from_name(name))
  var found = List<Int>()
  for position in reverse 0..held_rows.listed.size {
    if voices.is_empty() or voices.has(ledger.voice_at(held_rows.listed[position]) else continue) {
      found.push(position)
    }
  }

  found
}

// The table is handed one page at a time, as a server would, which keeps a long ledger quick.
live lines = @query.page_of(@matches).rows.map(position => line_at(position))

// A sitting is marked at the first of its rows that passes the filter.
fn line_at(position: Int) -> Line {
  entry_key = held_rows.listed[position]
  older = @matches.get(@matches.partition_point(other => other >= position))
  opens_sitting =
    older is not some(at) or ledger.sitting_at(held_rows.listed[at]) != ledger.sitting_at(entry_key)
  Line { number: position + 1, entry_key, opens_sitting }
}

action ask_to_clear() {
  skip if running

  detail = "Every phrase in it will be gone for good. Your islands and bridges stay."
  if await dialog.confirm(
    "Clear the ledger?",
    detail: detail,
    accept: "Clear it",
    is_destructive: true,
  ) {
    player.stop_replay()
    ledger.clear()
  }
}

fn download_from(entry: Entry) {
  bytes = midi_file(ledger.onward_from(entry), entry.phrase.start())
  Files.download(File([Uint8Array(bytes)], "troll-bridge-melody.mid"))
}

pub view LedgerPanel() {
  live table = data_table.table(
    @lines,
    line => line.entry_key,
    @columns,
    @query,
    server_total: @matches.size,
    on.query: @query = value,
  )

  <section class="ledger panel stack" aria-label="Ledger">
    <header class="row">
      <h2>"Ledger"</h2>
      <span class="tally muted">
        {ledger.keys.size.with_noun("phrase", "phrases")}
        if held_rows.listed.size < ledger.keys.size { ". New rows wait while you point." }
      </span>
      if player.is_replaying_ledger {
        <button on.click={player.stop_replay()}><Icon name={icons.square}/> "Stop replay"</button>
      }
      if not ledger.keys.is_empty() {
        <data_table.Filter table={@table} field="goat"/>
        <button class="ghost" on.click={ask_to_clear()}>"Clear"</button>
      }
    </header>
    if ledger.keys.is_empty() {
      <p class="muted">"Press Play. Every phrase is written down here, to be heard again."</p>
    } else {
      <PickStatus/>
      <data_table.Table
        table={@table}
        label="Phrases"
        on.pointerenter={if not event.touch { held_rows.hold() }}
        on.pointerleave={held_rows.let_go()}
      >
        view cell(line, field) { <Cell line={line} field={field}/> }
      </data_table.Table>
      <data_table.Footer table={@table}/>
    }
  </section>
}

// This takes the same room with or without a pick, so that no row moves between two clicks.
view PickStatus() {
  live position = held_rows.listed.find(try picking.first_pick)

  <div class="picking row" class.has-pick={@position is not none} tabindex="-1">
    <Icon name={icons.scissors}/>
    <p role="status">
      if @position is some(at) {
        "Picked row {at + 1}. Pick another, or the same again."
      } else {
        "Pick two rows to add their passage to the song."
      }
    </p>
    if @position is not none {
      <button class="small" on.click={picking.cancel_pick()}>"Cancel pick"</button>
    }
  </div>
}

view Cell(line: Line, field: Str) {
  entry = ledger.entry_at(line.entry_key) else return
  phrase = entry.phrase

  match field {
    "number" => <span class.replaying={player.is_being_replayed(entry)}>"{line.number}"</span>
    "goat" => <b class="singer voice-{phrase.voice.name}">{phrase.voice.goat}</b>
    "phrase" => <div>
      <span class.theme={phrase.variation == 0}>{phrase.title()}</span>
      if line.opens_sitting { <i class="opening">"Sitting begins"</i> }
    </div>
    "notes" => <Notes phrase={phrase}/>
    "fare" => "{phrase.fare()}"
    else => <div class="actions">
      <IconButton label="Replay phrase {line.number}" on.click={player.replay_phrase(entry)}>
        <Icon name={icons.play}/>
      </IconButton>
      <IconButton
        label="Replay all goats from phrase {line.number}"
        on.click={player.replay_from(entry)}
      >
        <Icon name={icons.list_music}/>
      </IconButton>
      <IconButton label="Save as MIDI from phrase {line.number}" on.click={download_from(entry)}>
        <Icon name={icons.download}/>
      </IconButton>
      <IconButton
        label="Pick phrase {line.number} for the song"
        aria-current={picking.first_pick == line.entry_key}
        on.click={picking.pick(line.entry_key)}
      >
        <Icon name={icons.scissors}/>
      </IconButton>
    </div>
  }
}

view Notes(phrase: Phrase) {
  <div>
    <div class="notes">
      for crossing in phrase.crossings key crossing.start {
        <span style.--hue={hue_of(crossing.pitch)} style.--steps={crossing.steps}>
          {pitch_name(crossing.pitch)}
        </span>
      }
    </div>
    <small class="muted">{phrase.route_text()}</small>
  </div>
}
