// Helpers for the tests that play in a browser tab.
import test_tabs { BrowserTab, css, open_tab, wait }

pub fn open_game() -> BrowserTab {
  tab = open_tab("/")
  tab.set_frame_rate(20)
  tab
}

// How long to hold the lid to be safely inside the time that gives this many ladlefuls.
pub fn time_for(ladlefuls: Int) -> Duration { 200ms * ladlefuls - 50ms }

pub fn pour(tab: BrowserTab, ladlefuls: Int) {
  tab.key_down("space")
  wait(time_for(ladlefuls))
  tab.key_up("space")
}

// What's in the pot, the pours so far, and the state of the library.
pub fn figures(tab: BrowserTab) -> List<Text> { tab.texts(css(".figures dd")) }
