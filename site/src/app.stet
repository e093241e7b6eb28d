import widgets/dialog
import widgets/shortcuts { Command }
import ./rules/calls { Call }
import ./rules/lessons
import ./rules/vendor { Vendor }
import ./scene/market { Market }
import ./screens/answering { Answering, Shield }
import ./screens/briefing { Briefing }
import ./screens/hours { Hours }
import ./screens/meeting { Meeting }
import ./screens/notebook as notebook_screen { Notebook }
import ./screens/review { Review }
import ./screens/summary { Summary }
import ./screens/workshop { Workshop }
import ./sound/speaker { Speaker, WebSpeaker }
import ./state/browsing
import ./state/crowd
import ./state/current
import ./state/listening
import ./state/notebook
import ./state/player
import ./state/saving
import ./state/shield { PageRuler, Ruler }
import ./state/stage
import ./state/unfinished
import ./state/visit
import ./state/walk
import ./state/warnings

with Speaker = WebSpeaker {}, Ruler = PageRuler {}

// No screen starts the morning over, which forgets its rounds, until the listener has said yes.
claim before walk.start_over() { dialog.confirm returned true }
claim before current.abandon() { dialog.confirm returned true }

// Nothing leaves the notebook without a yes, and there's no other way to reach what's saved.
claim before notebook.remove(_) { dialog.confirm returned true }
claim before saving.erase_entries(_) { dialog.confirm returned true }

// A morning is saved only if it spares the saved rounds, and a crowd only after looking for news.
claim never uses saving.save_morning except [unfinished.save]
claim before unfinished.save(_) { saving.read_again called }
claim before saving.save_crowd(_) { crowd.take_up_newer called }

claim never uses Storage.set except [
  saving.add_entry,
  saving.erase_entries,
  saving.save_morning,
  saving.clear_morning,
  saving.save_crowd,
  saving.save_placement,
]

live daylight = match visit.screen {
  :meeting => 0.0
  :morning => F64(current.walked.size) / F64(lessons.times.size - 1)
  :aside(_) => 1.0
}

live featured: Vendor = browsing.opened?.morning.target else stage.target

live open_stalls = Vendor.all.filter(vendor => {
  visit.screen is :meeting | :aside(:summary | :notebook)
    or vendor == stage.target
    or stage.rivals.any(it => it.vendor == vendor)
})

const answer_keys = [
  Command { id: Call.rise, label: "Up", keys: "up" },
  Command { id: Call.fall, label: "Down", keys: "down" },
]

view Page() {
  var keys = shortcuts.Listener()

  // A key that's held down mustn't answer the next call too.
  fn press(event: KeyEvent) {
    if listening.phase is not :singing(_) { return }
    if @keys.press(event, answer_keys) is some(call) and not event.repeat { listening.answer(call) }
  }

  <div class="light" on.keydown={press(event)}>
    <header>
      <h1>"One Voice in the Market"</h1>
      <Market daylight={@daylight} target={@featured} open={@open_stalls}/>
    </header>
    <main class="screen vendor-{@featured.name}">
      if visit.screen is :morning { <Hours/> }
      <Notices/>
      <Screen/>
    </main>
    <Shield/>
    <dialog.ConfirmDialog/>
  </div>
}

view Screen() {
  match listening.phase {
    :singing(attempt) => <Answering attempt={attempt}/>
    :done(attempt) => <Review attempt={attempt}/>
    :ready => {
      match visit.screen {
        :meeting => <Meeting/>
        :aside(:summary) => if current.morning is some(played) { <Summary played={played}/> }
        :aside(:workshop) => <Workshop/>
        :aside(:notebook) => <Notebook/>
        :morning => if stage.lesson is some(lesson) { <Briefing lesson={lesson}/> }
      }
    }
  }
}

view Notices() {
  if player.has_no_sound {
    <p class="alert danger" role="alert">
      "This browser can’t synthesize sound, and the market is nothing without it. Try another."
    </p>
  }
  if warnings.is_not_saving {
    <p class="alert warning" role="status">"This browser isn't saving your mornings."</p>
  }
  if warnings.has_unreadable {
    <p class="alert warning" role="status">"Some saved results couldn't be read."</p>
  }
  if listening.loss is some(:morning_moved_on) {
    <p class="alert" role="status">
      "That try wasn't kept, because your morning moved on in another tab."
    </p>
  }
  if listening.loss is some(:cut_short) {
    <p class="alert" role="status">
      "That round was cut short, so it doesn’t count."
      if listening.phase is :done(_) { " This is the last one that you finished." }
    </p>
  }
}
