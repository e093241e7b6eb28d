// When the page warns about saving. The notice is about whether the browser is taking saves, and
// the question before a reload is about what would be lost. So a refused morning that has no rounds
// gets just the notice, and a try that's still playing gets just the question.
import router
import ./crowd
import ./current
import ./listening
import ./notebook
import ./placing
import ./refusals { Save }
import ./saving
import ./unfinished
import ./visit

// The notice comes with any refusal. It goes once storage no longer seems full, and nothing is
// waiting to be tried again.
pub live is_not_saving = refusals.seems_full or refusals.held.any(is_waiting)

// A crowd or a removal is tried again only if the listener makes another. An entry has nothing to
// wait for if another tab has entered its morning.
fn is_waiting(save: Save) -> Bool {
  match save {
    :morning | :placement(_) => true
    :entry(entry) => not saving.has_entry(entry.morning.id)
    :crowd | :removal => false
  }
}

pub live has_unreadable = unfinished.is_unreadable or notebook.has_unreadable or crowd.is_unreadable

// Each of these compares what this tab has with what a reload would find, so it covers a save
// that's damaged as well as one that was refused.
live has_unsaved =
  current.is_unsaved or notebook.is_unsaved or crowd.is_unsaved or placing.is_unsaved

// Neither a try that's still playing nor a round with the listener's own crowd is ever saved.
live has_passing_round = listening.phase is :singing(_)
  or (listening.phase is :done(_) and visit.screen is :aside(:workshop))

task ask_before_leaving {
  run while @has_unsaved or @has_passing_round

  await router.ask_before_leaving("Leave the market? What isn’t saved will be forgotten.")
}
