// What the page keeps in the browser, as a test reads and changes it. The keys are spelled out
// here, and not taken from the code, since a change to one would lose every player's save.
import test_tabs { BrowserTab, open_blank_tab }

pub const save_key = "chimneys.notebook"
pub const damaged_copy_key = "chimneys.notebook.unread"

pub const failure_notice = "Your changes couldn't be saved on this device."

pub fn saved_text(tab: BrowserTab) -> Text {
  tab.stored(:local, save_key) else panic("nothing has been saved")
}

pub fn damaged_copy(tab: BrowserTab) -> Text? { tab.stored(:local, damaged_copy_key) }

// A tab that has no page yet, in a browser that has this save.
pub fn tab_with_save(text: Str) -> BrowserTab {
  tab = open_blank_tab()
  tab.store(:local, save_key, text)
  tab
}

// As the first version wrote it. The 4 is fixed in yard 1, the daily yard is solved but for its 7,
// and yard 2 was solved and then started over.
pub const first_notebook = """
  \{"records": \{
    "1": \{
      "falls": [
        \{"base": \{"column": 4, "row": 2}, "heading": "west", "height": 3},
        \{"base": \{"column": 4, "row": 3}, "heading": "west", "height": 4}],
      "fixed": [\{"base": \{"column": 4, "row": 3}, "heading": "west", "height": 4}],
      "was_solved": false},
    "2": \{"falls": [], "fixed": [], "was_solved": true},
    "2027-01-08": \{
      "falls": [
        \{"base": \{"column": 1, "row": 1}, "heading": "south", "height": 3},
        \{"base": \{"column": 6, "row": 1}, "heading": "west", "height": 4},
        \{"base": \{"column": 0, "row": 7}, "heading": "north", "height": 5},
        \{"base": \{"column": 2, "row": 7}, "heading": "north", "height": 6}],
      "fixed": [],
      "was_solved": false}}}
  """
