// The listener's visit to the market: whom they follow, and how far through the morning they are.
import widgets/dialog
import ../rules/entries { Entry }
import ../rules/morning { Lesson }
import ../rules/placement { Placement }
import ../rules/round { Singer, compose }
import ../rules/vendor { Vendor }
import ../rules/voice { Step, Trait }
import ../sound/program
import ./crowd
import ./current
import ./following
import ./listening
import ./notebook
import ./placing
import ./player
import ./saving
import ./unfinished

pub type Place = meeting | morning | summary | workshop | notebook

// The summary, the workshop or the notebook, each of which stays until it's left.
var aside: Place? = none

pub live place: Place = @aside else if current.morning is none { :meeting } else { :morning }

// Whom the listener has chosen on this page, if anyone.
var picked: Vendor? = none

pub live target: Vendor = match current.morning {
  some(played) if @place is not :workshop => played.target
  else => listening.round_in_hand?.target.vendor else @picked else crowd.built_around
}

live is_following = @aside is none and listening.phase is not :singing(_)

// The id of the morning whose summary is open in the notebook.
var opened_id: Text? = none

pub live opened: Entry? = if @opened_id is some(id) { notebook.find(id) } else { none }

pub live singer = Singer { vendor: @target, voice: @target.voice() }

pub live lesson: Lesson? = if @place is :morning {
  current.morning?.lessons().get(current.walked.size)
} else {
  none
}

// A round in hand keeps its voices, whatever another tab does to the crowd.
pub live rivals: List<Singer> = match @lesson {
  some(lesson) => lesson.rivals(@target)
  none =>
    morning.cast(@target, listening.round_in_hand?.rivals.map(it => it.voice) else crowd.voices)
}

// Where the next voice to sing will come from. A briefing says this, and its buttons play it.
pub live placement: Placement = @lesson?.placement(placing.chosen) else placing.chosen

task follow_the_morning {
  run while @is_following and current.is_behind

  _ = catch_up()
}

// Returns true if the page was behind the saved morning. A press on such a page does no more than
// this, since it was about a screen that has gone.
fn catch_up() -> Bool {
  if not @is_following { return false }
  following.check_for_news()
  if not current.is_behind { return false }
  current.take_up_saved()
  listening.reset()
  true
}

task follow_the_crowd {
  restart on saving.crowd_text

  catch_up_with_crowd()
}

// Who keeps each stall depends on whom the crowd was built around, so the workshop follows that.
fn catch_up_with_crowd() {
  if crowd.catch_up() and @place is :workshop { @picked = none }
}

pub fn open_stall() {
  catch_up_with_crowd()
  crowd.add(@target)
}

pub fn close_stall() {
  catch_up_with_crowd()
  crowd.remove(@target)
}

pub fn tune(rival: Vendor, of: Trait, step: Step) {
  catch_up_with_crowd()
  crowd.tune(@target, rival, of, step)
}

pub fn choose(vendor: Vendor) {
  @picked = vendor
  player.play(program.solo(@singer, :signature(vendor), @placement))
}

pub fn go_to(next: Place) {
  listening.reset()
  @aside = next
}

// Shows the unfinished morning, or the first screen if there's none.
fn resume() {
  listening.reset()
  @aside = none
  _ = catch_up()
}

pub fn begin_morning() {
  if catch_up() { return }
  current.begin(@target, fresh_seed())
  listening.reset()
}

pub action leave_morning() {
  skip if running

  if catch_up() { return }
  @picked = @target
  if current.put_away() { return resume() }
  asked_about = copy current.morning?.id
  is_sure = await dialog.confirm(
    "Start the morning again?",
    detail: "The rounds that you’ve finished will be forgotten.",
    accept: "Start again",
  )
  _ = catch_up()
  if is_sure and current.morning?.id == asked_about { start_over() }
}

// The question goes when the morning that it's about has ended in another tab.
task withdraw_question {
  restart on current.morning?.id

  leave_morning.stop()
}

pub fn start_over() {
  current.abandon()
  resume()
}

// A tab that was frozen may have missed what others have saved.
pub fn open_notebook() {
  saving.read_again()
  @opened_id = none
  go_to(:notebook)
}

pub fn open_entry(take id: Text) { @opened_id = id }

// It removes just these, and not one that another tab finishes while the question is up.
pub fn ask_to_remove(take ids: List<Text>, question: Str, detail: Str, accept: Str) {
  if await dialog.confirm(question, detail: detail, accept: accept, is_destructive: true) {
    following.check_for_news()
    unfinished.clear(ids)
    notebook.remove(ids)
  }
}

// Leaves the workshop or the notebook, for the summary of a morning that has just been finished,
// unless that has been removed, or else for wherever a reload would open.
pub fn go_back() {
  is_listed = current.morning is some(played) and notebook.find(played.id) is not none
  if is_listed { go_to(:summary) } else { resume() }
}

// The calls are new each time, so nothing can be remembered from an earlier try.
pub fn listen() {
  if catch_up() { return }
  count = @lesson?.call_count() else morning.full_round
  round = compose(@singer, @rivals, count, fresh_seed(), @placement)
    else panic("Listen is disabled while the target has a twin")
  if @place is :morning {
    listening.try_morning_round(round)
  } else {
    listening.try_crowd_round(round)
  }
}

pub fn move_on() {
  if catch_up() or listening.phase is not :done(_) { return }
  current.walk_on()
  if @lesson is not none { return listening.reset() }
  @picked = @target
  go_to(:summary)
}

fn fresh_seed() -> Int { Random.below(1 << 30) }
