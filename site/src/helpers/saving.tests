// Writes saves, opens the page on them, and reads back what the page has saved. The JSON is spelled
// out here, and not taken from `game.Saved`, so that the tests notice if its form changes.
import json
import test_tabs { BrowserTab, open_blank_tab, wait }
import ../rules/contest { Contest }
import ../rules/glacier { Glacier }
import ../rules/tasks { Task }

pub fn save_of(glacier: Glacier, tasks: List<Task>) -> Text {
  json.fill(`{"glacier": ?, "tasks": ?}`, glacier, tasks)
}

// The page wrote this form before there were tasks, so its game has none until the next summer.
pub fn oldest_save_of(glacier: Glacier) -> Text { json.fill(`{"glacier": ?}`, glacier) }

// A page that's open takes this for another tab's save.
pub fn store_save(tab: BrowserTab, saved: Str) { tab.store(:local, "moss", saved) }

pub fn saved_glacier(tab: BrowserTab) -> Glacier {
  saved = json.parse(tab.stored(:local, "moss") else panic("nothing is saved"))
  saved.at("glacier").decode<Glacier>()
}

pub fn open_oldest_save(glacier: Glacier) -> BrowserTab {
  open_save(open_blank_tab(), oldest_save_of(glacier))
}

pub fn open_with_tasks(glacier: Glacier, tasks: List<Task>) -> BrowserTab {
  open_save(open_blank_tab(), save_of(glacier, tasks))
}

pub fn open_game(contest: Contest) -> BrowserTab { open_with_tasks(contest.glacier, contest.tasks) }

pub fn open_on_phone(contest: Contest, width: Int, height: Int) -> BrowserTab {
  tab = open_blank_tab()
  tab.add_touch_screen()
  tab.resize(width, height)
  open_save(tab, save_of(contest.glacier, contest.tasks))
}

fn open_save(tab: BrowserTab, saved: Str) -> BrowserTab {
  store_save(tab, saved)
  tab.visit("/")
  tab.set_frame_rate(4)
  wait(1s)
  tab
}
