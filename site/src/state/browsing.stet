// The notebook's presses: opening it, opening a morning in it, and removing mornings.
import widgets/dialog
import ../rules/entries { Entry }
import ./following
import ./notebook
import ./saving
import ./unfinished
import ./visit

// The id of the morning whose summary is open in the notebook.
var opened_id: Text? = none

pub live opened: Entry? = if @opened_id is some(id) { notebook.find(id) } else { none }

// A tab that was frozen may have missed what others have saved.
pub fn open_notebook() {
  saving.read_again()
  @opened_id = none
  visit.go_to(:notebook)
}

pub fn open_entry(take id: Text) { @opened_id = id }

// It removes just these, and not one that another tab finishes while the question is up.
pub fn ask_to_remove(take ids: List<Text>, question: Str, detail: Str, accept: Str) {
  if await dialog.confirm(question, detail: detail, accept: accept, is_destructive: true) {
    following.check_for_news()

    // A morning whose entry was refused is still stored as the unfinished one.
    unfinished.clear(ids)
    notebook.remove(ids)
  }
}
