// Holds the ledger's rows still while the pointer is on its table, so that none moves from under a
// click. This file keeps the same rows listed, and held_rows.css keeps them in the same place.
import ../state/ledger

// A new phrase can go in anywhere, since another tab may have begun a later sitting. So it's the
// keys that are held, and not just how many there were.
var held_keys: List<Text>? = none

// Every row, and every row's number, comes from this and not from the ledger's own keys.
pub live listed = @held_keys else ledger.keys

pub fn hold() { @held_keys = ledger.keys }

pub fn let_go() { @held_keys = none }

// When the ledger is cleared, the held rows have gone. If it's now empty, the table has vanished
// and will never hear the pointer leave, so this lets go. If another tab has already written new
// phrases, the table is still under the pointer, so those are held instead.
task follow_a_cleared_ledger {
  run while @held_keys?.first() is some(oldest) and ledger.entry_at(oldest) is none

  if ledger.keys.is_empty() { let_go() } else { hold() }
}

// This goes round the whole page, since what's outside the table can move its rows too.
pub view Frame(children: view(), ...div) {
  live is_holding = @held_keys is not none

  <div class.holding-rows={@is_holding} ...>children()</div>
}
