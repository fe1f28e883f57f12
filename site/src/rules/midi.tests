import codec
import ./phrases { Phrase }

// The bass plays middle C twice, for two beats each time.
fn two_notes(start: Int) -> Entry {
  crossings = [start, start + 4].map(step => Crossing {
    from: 0,
    to: 1,
    toll: 1,
    pitch: 60,
    start: step,
    steps: 4,
  })

  Entry { sitting: 1, tempo: 120, phrase: Phrase { voice: :bass, variation: 0, crossings } }
}

test "a file has its header, instruments, tempo and notes, and begins at its first phrase" {
  expected = [
    "4d546864 00000006 0000 0001 0060",
    "4d54726b 00000029",
    "00c02e 00c120 00c249 00c309",
    "00ff510307a120",
    "00913c5a 8140813c00 00913c5a 8140813c00",
    "00ff2f00",
  ]
  expect codec.hex(midi_file([two_notes(40)], 40)) == expected.join("").replace(" ", "")
}

test "a sheet's file has each change of tempo, and keeps the time of a rest at its end" {
  (fast, slow) = (two_notes(40), Entry { ..two_notes(40), tempo: 60 })
  var sheet = Sheet.between([fast], fast.phrase, fast.phrase)
  sheet.append(Sheet.between([slow], slow.phrase, slow.phrase), [:bass])
  expected = [
    "00ff510307a120",
    "00913c5a 8140813c00 00913c5a 8140813c00",
    "8140ff51030f4240",
    "8440ff2f00",
  ]
  expect codec.hex(sheet_as_midi(sheet)[34..]) == expected.join("").replace(" ", "")
}

test "a phrase that was cut short ends where the next begins" {
  notes = events_of([two_notes(0), two_notes(2)], 0).filter(event => event.message[0] != 0xff)
  expect notes.map(event => event.step) == [0, 2, 2, 6, 6, 10]
}

expect [0, 127, 128, 0x4000].map(n => codec.hex(variable_length(n)))
  == ["00", "7f", "8100", "818000"]
