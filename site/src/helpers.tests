// What the page tests share.
import test_tabs { BrowserTab, css }

// A bridge is named by its ends, as in "Alder–Birch".
pub fn sign_of(bridge: Str) -> Text { css(".sign[data-span='{bridge}']") }

// The tolls on the map, in the order that the bridges were built.
pub fn tolls_shown(tab: BrowserTab) -> Text { tab.texts(css(".sign .toll")).join(" ") }
