import test_tabs { css, open_tab }
import ./helpers { sign_of, tolls_shown }

with test_tabs

test "the first visit shows a tune, with each bridge's note and toll halfway across it" {
  tab = open_tab("/")
  expect tab.count(css(".island")) == 12
  expect tab.texts(css(".sign .pitch"))[..6] == ["G4", "A4", "C5", "E5", "D5", "C5"]
  expect tolls_shown(tab) == "1 1 1 1 1 1 2 4 3 3 2 3 6 4 6 3 3 2"
  expect tab.attribute(sign_of("Alder–Birch"), "transform") == "translate(152.5 222.5)"
  expect tab.texts(css(".island:has(.voice-melody .hut)")) == ["Alder"]
  expect tab.texts(css(".island:has(.voice-melody .flag)")) == ["Lichen"]
}
