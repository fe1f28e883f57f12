// What the page tests share.
import test_tabs { BrowserTab, css, open_tab }
import ./rules/music { Pitch, Voice, pitch_name }
import ./rules/tunes { Tune }
import ./sound/speaker { Speaker }

pub fn open_tune(tune: Tune) -> BrowserTab {
  tab = open_tab("/")
  tab.click("Tunes")
  tab.click(tune.title)
  tab
}

// A bridge is named by its ends, as in "Alder–Birch".
pub fn sign_of(bridge: Str) -> Text { css(".sign[data-span='{bridge}']") }

// The tolls on the map, in the order that the bridges were built.
pub fn tolls_shown(tab: BrowserTab) -> Text { tab.texts(css(".sign .toll")).join(" ") }

// A speaker that makes no sound. Tests read the calls that it gets.
pub data Listener {}

pub Listener is Speaker {
  fn switch_on(self) {}
  fn play(self, _voice: Voice, _pitch: Pitch, _length: Duration, _delay: Duration) {}
  fn hush(self, _voices: [Voice]) {}
}

// Every note that a voice has played so far.
pub fn heard(voice: Voice) -> Text {
  Speaker.play.calls
    .filter(call => call.args.voice == voice)
    .map(call => pitch_name(call.args.pitch))
    .join(" ")
}

pub const map = css("#map")

pub fn click_at(tab: BrowserTab, x: F64, y: F64) {
  tab.point_at(map, x, y)
  tab.pointer_down()
  tab.pointer_up()
}

// This leaves the button held down.
pub fn drag_to(tab: BrowserTab, from: (F64, F64), to: (F64, F64)) {
  tab.point_at(map, from.0, from.1)
  tab.pointer_down()
  tab.point_at(map, to.0, to.1)
}
