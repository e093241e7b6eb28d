// How this tab learns what other tabs have done with the unfinished morning, and who's told.
import ./current
import ./notebook
import ./saving
import ./unfinished

task watch_storage {
  restart on saving.morning_text, current.was_entered

  pass_on_news()
}

// A tab isn't always told of another's save, so this goes before anything that could undo one. It
// leaves the screen as it is.
pub fn check_for_news() {
  unfinished.check_on([current.morning?.id].filter_map(it => it))
  pass_on_news()
}

// The notebook and the morning in hand may each hold something that storage lacks, and each decides
// whether to go on holding it.
fn pass_on_news() {
  news = unfinished.take_news()
  if news is some(saved) { notebook.give_way_to(saved) }
  current.hold_or_give_way(news)
}
