// Helpers for the page tests, which open the game, play it, and get at what it has saved.
import json
import test_tabs { BrowserTab, open_blank_tab, wait }
import ../logbook { Logbook }
import ../plate { Stone }
import ../trial_log { TrialLog }
import ./samples { book_at_scene, book_with, mixed_scores }

// Opens a tab on whatever is saved: nothing on a first visit, or else what the other tabs have.
pub fn open_page() -> BrowserTab { load(open_blank_tab()) }

pub fn open_with_text(saved: Str, trials: Str? = none) -> BrowserTab {
  tab = open_blank_tab()
  tab.store(:local, "logbook", saved)
  tab.store(:local, "trials", trials)
  load(tab)
}

// Each frame of a reveal lights a million points, so the tab gets few of them.
fn load(tab: BrowserTab) -> BrowserTab {
  tab.set_frame_rate(2)
  tab.visit("/")
  wait(1s)
  tab
}

pub fn open_with(book: Logbook) -> BrowserTab { open_with_text(json.encode(book)) }

// `number` counts from 1, as the page does.
pub fn open_scene(number: Int) -> BrowserTab { open_with(book_at_scene(number)) }

// Opens the scene or the result that the log was left at.
pub fn open_with_trials(log: TrialLog, book: Logbook = book_with(mixed_scores)) -> BrowserTab {
  open_with_text(json.encode(book), trials: json.encode(log))
}

pub fn open_report(take log: TrialLog, book: Logbook = book_with(mixed_scores)) -> BrowserTab {
  log.close()
  open_with_trials(log, book: book)
}

pub fn pick_and_watch(tab: BrowserTab, number: Int) {
  tab.click("Stone {number}")
  wait(6s)
}

// Clicks at a point of the 1200 by 800 picture, whatever its size on the screen.
pub fn click_at(tab: BrowserTab, x: F64, y: F64) {
  tab.point_at("Pick a stone", x, y)
  tab.pointer_down()
  tab.pointer_up()
}

pub fn erase_my_picks(tab: BrowserTab) {
  tab.click("Start over")
  tab.click("Erase my picks")
  wait(1s)
}

pub fn saved_logbook(tab: BrowserTab) -> Logbook {
  json.decode<Logbook>(tab.stored(:local, "logbook") else "")
}

pub fn saved_trials(tab: BrowserTab) -> TrialLog {
  json.decode<TrialLog>(tab.stored(:local, "trials") else "")
}

// The stone that the saved logbook has for its current scene, counting from 0.
pub fn logged_stone(tab: BrowserTab) -> Stone? {
  book = saved_logbook(tab)
  book.picks.get(book.scene)?.stone
}

// Saves it as another tab would, and gives the page time to follow.
pub fn replace_logbook(tab: BrowserTab, book: Logbook) {
  tab.store(:local, "logbook", json.encode(book))
  wait(1s)
}
