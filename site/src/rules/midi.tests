import codec
import ../helpers { entry_of }

// The bass plays middle C twice, for two beats each time, from beat 20.
const two_notes = entry_of(:bass, [40, 44], steps_each: 4)

test "a file has its header, instruments, tempo and notes, and begins at its first phrase" {
  expected = [
    "4d546864 00000006 0000 0001 0060",
    "4d54726b 00000029",
    "00c02e 00c120 00c249 00c309",
    "00ff510307a120",
    "00913c5a 8140813c00 00913c5a 8140813c00",
    "00ff2f00",
  ]
  expect codec.hex(midi_file([two_notes], 40)) == expected.join("").replace(" ", "")
}

test "a sheet's file has each change of tempo, and keeps the time of a rest at its end" {
  (fast, slow) = (two_notes, Entry { ..two_notes, tempo: 60 })
  var sheet = Sheet.between([fast], fast.phrase, fast.phrase)
  sheet.append(Sheet.between([slow], slow.phrase, slow.phrase), [:bass])
  expected = [
    "00ff510307a120",
    "00913c5a 8140813c00 00913c5a 8140813c00",
    "8140ff51030f4240",
    "8440ff2f00",
  ]
  expect codec.hex(sheet_as_midi(sheet)[34..]) == expected.join("").replace(" ", "")
}

test "a phrase that was cut short ends where the next begins" {
  entries = [0, 2].map(start => entry_of(:bass, [start, start + 4], steps_each: 4))
  notes = events_of(entries, 0).filter(event => event.message[0] != 0xff)
  expect notes.map(event => event.step) == [0, 2, 2, 6, 6, 10]
}

expect [0, 127, 128, 0x4000].map(n => codec.hex(variable_length(n)))
  == ["00", "7f", "8100", "818000"]
