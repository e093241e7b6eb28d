// The workshop's presses, and how it follows the saved crowd.
import ./choice
import ./crowd { Edit }
import ./saving
import ./stage
import ./visit

task watch_storage {
  restart on saving.crowd_text

  follow_saved_crowd()
}

// Who keeps each stall depends on whom the crowd was built around, so the workshop follows that.
fn follow_saved_crowd() {
  if crowd.take_up_newer() and visit.screen is :aside(:workshop) { choice.leave_to_crowd() }
}

// This starts from the saved crowd, so that it undoes nothing that another tab has changed.
pub fn change(made: Edit) {
  follow_saved_crowd()
  crowd.change(made, stage.target)
}
