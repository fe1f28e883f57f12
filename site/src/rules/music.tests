test "a scale carries on into the octaves above and below" {
  expect [-1, 0, 4, 5, 9].map(degree => pitch_name(Scale.meadow.pitch(degree)))
    == ["A3", "C4", "A4", "C5", "A5"]
}

test "each scale has the notes that its label promises" {
  expect Scale.all.map(
    scale => List.filled_by(8, degree => pitch_name(scale.pitch(degree))).join(" ")
  )
    == [
      "C4 D4 E4 G4 A4 C5 D5 E5",
      "D4 F4 G4 A4 C5 D5 F5 G5",
      "A3 B3 C4 E4 F4 A4 B4 C5",
      "C4 D4 E4 F4 G4 A4 B4 C5",
      "D4 E4 F4 G4 A4 B4 C5 D5",
      "A3 B3 C4 D4 E4 F4 G4 A4",
    ]
}

test "each goat sings the same bridge in its own way" {
  expect Voice.all.map(voice => pitch_name(voice.sings(:midsummer, 4))) == ["G4", "G2", "E4", "G5"]
}

test "every scale rises, and keeps to the white keys" (scale: Scale, degree: Degree) {
  expect scale.pitch(degree - 1) < scale.pitch(degree)
  expect not pitch_name(scale.pitch(degree)).contains("♯")
}

expect hertz(69) == 440.0 and hertz(57) == 220.0 and hertz(60).to_fixed(2) == "261.63"
expect time_per_step(120) == 250ms

expect Length.all.map(length => length.label())
  == ["½ beat", "1 beat", "1½ beats", "2 beats", "3 beats", "4 beats"]
