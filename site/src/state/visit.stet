// Which screen the listener is on, and the ways from one to another.
import ./current
import ./following
import ./listening
import ./notebook

// Each of these stays until it's left, whatever another tab does to the morning.
pub type Aside = summary | workshop | notebook

// The other two follow the morning: there's either one in hand or not.
pub type Screen = meeting | morning | aside(Aside)

var aside: Aside? = none

pub live screen: Screen = match @aside {
  some(open) => :aside(open)
  none => if current.morning is none { :meeting } else { :morning }
}

live is_following = @aside is none and listening.phase is not :singing(_)

task follow_the_morning {
  run while @is_following and current.is_behind

  _ = catch_up()
}

// Returns true if the page was behind the saved morning. A press on such a page does no more than
// this, since it was about a screen that has gone.
pub fn catch_up() -> Bool {
  if not @is_following { return false }
  following.check_for_news()
  if not current.is_behind { return false }
  current.take_up_saved()
  listening.reset()
  true
}

pub fn go_to(next: Aside) {
  listening.reset()
  @aside = next
}

// Shows the unfinished morning, or the first screen if there's none.
pub fn resume() {
  listening.reset()
  @aside = none
  _ = catch_up()
}

// Leaves the workshop or the notebook, for the summary of a morning that has just been finished,
// unless that has been removed, or else for wherever a reload would open.
pub fn go_back() {
  is_listed = current.morning is some(played) and notebook.find(played.id) is not none
  if is_listed { go_to(:summary) } else { resume() }
}
