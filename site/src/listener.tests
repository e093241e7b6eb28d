// What the page tests share: a speaker that makes no sound, and ways to play the page and read it.
import page { Rect }
import test_tabs { BrowserTab, css, open_tab, wait }
import ./keys
import ./rules/calls { Call }
import ./rules/entries { Entry }
import ./rules/lessons { Lesson }
import ./rules/morning { Morning }
import ./rules/placement { Placement }
import ./rules/scripts { at_noon, at_score, share_of }
import ./rules/vendor { Vendor }
import ./rules/voice { Trait }
import ./screens/wording
import ./sound/program { Program }
import ./sound/speaker { Speaker }
import ./state/shield { Ruler }

// Once it's suspended, its clock stands still until the next program. A high speed gets through a
// round in a few frames.
pub data FakeSpeaker {
  works: Bool = true,
  speed: F64 = 1.0,
  started_at: Moment? = none,
  suspended_at: Moment? = none,
}

pub FakeSpeaker is Speaker {
  fn play(edit self, _program: Program) -> Bool {
    @started_at = Clock.now()
    @suspended_at = none
    @works
  }

  fn stop(edit self) { @started_at = none }

  fn elapsed(self) -> F64 {
    now = @suspended_at else Clock.now()
    if @started_at is some(start) { @speed * F64((now - start).ms()) / 1000.0 } else { 0.0 }
  }
}

// With this, nothing is shielded after a round.
pub data FakeRuler {}

pub FakeRuler is Ruler {
  fn find_choices(self) -> Rect? { none }
}

// The fake speaker's clock only catches up between waits, so time has to pass in small steps.
pub fn play_for(time: Duration) {
  for _ in 0..time.ms() / 250 { wait(250ms) }
}

pub fn last_played() -> Program {
  Speaker.play.calls.last()?.args.program else panic("nothing has been played")
}

// Where the sound came from after each of these buttons.
pub fn heard_after(tab: BrowserTab, labels: [Str]) -> List<Placement> {
  var placements = List<Placement>()
  for label in labels {
    plays = Speaker.play.calls.size
    tab.click(label)
    expect Speaker.play.calls.size == plays + 1
    placements.push(last_played().placement)
  }

  placements
}

pub const first_screen = "Whose voice will you follow?"
pub const stall_switch = "Voices from their stalls"
pub const not_saving = "This browser isn't saving your mornings."
pub const not_read = "Some saved results couldn't be read."
pub const not_kept = "That try wasn't kept, because your morning moved on in another tab."

pub fn alerts(tab: BrowserTab) -> List<Text> { tab.texts(css(".alert")) }

pub fn hour(tab: BrowserTab) -> List<Text> { tab.texts(css(".hours [aria-current=true]")) }

// Opens the page at a low frame rate, since a whole morning has minutes of frames.
pub fn open_market(browser: Str = "tab") -> BrowserTab {
  tab = open_tab("/", browser: browser)
  tab.set_frame_rate(4)
  tab
}

pub fn open_workshop() -> BrowserTab {
  tab = open_market()
  tab.click("Build your own crowd")
  tab
}

// Reloads the page, and says whether the browser asked first.
pub fn asks_to_reload(tab: BrowserTab) -> Bool {
  asked = tab.browser_messages().size
  tab.reload()
  tab.set_frame_rate(4)
  tab.browser_messages().size > asked
}

// The calls that a vendor sang in the latest program.
pub fn heard_from(vendor: Vendor) -> List<Call> {
  last_played().cues.filter_map(cue => {
    if cue.vendor == vendor and cue.phrase is :call(call) { some(call) } else { none }
  })
}

// Answers a round that has just begun, by a script with a letter for each call. A vendor's initial
// copies what they sang, "x" goes against the vendor who sang first, and "-" lets the call go by.
pub fn follow(tab: BrowserTab, script: Str) {
  target = last_played().cues[0].vendor
  play_for(3s)
  for at, letter in script.bytes {
    play_for(3s)
    if letter == '-' { continue }
    copied = Vendor.all.first_where(it => it.label[0] == letter)
    call = if copied is some(vendor) {
      heard_from(vendor)[at]
    } else {
      heard_from(target)[at].opposite()
    }

    tab.press(if call is :rise { "up" } else { "down" })
  }

  play_for(2s)
}

// Presses each button in a list such as "Listen, answer, Walk on", where "answer" matches all of
// Mira's calls.
pub fn take_steps(tab: BrowserTab, steps: Str) {
  if steps.is_empty() { return }
  for step in steps.split_text(", ") {
    if step == "answer" { follow(tab, "M".repeat(heard_from(:mira).size)) } else { tab.click(step) }
  }
}

// Follows Mira without a fault, up to the briefing for the given round, of which the first is 1.
pub fn arrive_at(round: Int, browser: Str = "tab") -> BrowserTab {
  tab = open_market(browser: browser)
  begin_and_walk(tab, :mira, round - 1)
  tab
}

// From the first screen, follows a vendor through this many rounds without a fault.
pub fn begin_and_walk(tab: BrowserTab, vendor: Vendor, rounds: Int) {
  if not tab.is_visible("Follow {vendor.label}") { tab.click("Meet {vendor.label}") }
  tab.click("Follow {vendor.label}")
  for _ in 0..rounds {
    tab.click("Listen")
    follow(tab, vendor.label.first_bytes(1).repeat(heard_from(vendor).size))
    tab.click("Walk on")
  }
}

// Starts a round of five voices in which "xxxMxxxx" slips to Tomas for calls 1 to 5, and to Kofi
// for the rest. One round in seven is dealt like that.
pub fn listen_for_two_slips(tab: BrowserTab) {
  tab.click("Listen")
  while List.filled_by(3, at => heard_from(:tomas)[at] != heard_from(:mira)[at]).has(false) {
    for step in ["Stop", "Listen"] { tab.click(step) }
  }
}

// From a briefing, plays its round so that the morning comes to these tallies for pitch, vowel and
// pace. A round that isn't tallied is played without a fault.
pub fn play_for_tallies(tab: BrowserTab, vendor: Vendor, tallies: [Int]) {
  title = tab.texts(css("h2"))[0]
  tallied = Trait.all
    .flat_map(of => [Lesson.wide(of), Lesson.narrow(of)])
    .first_where(it => wording.title(it) == title)
  tab.click("Listen")
  size = heard_from(vendor).size
  right = tallied.map(it => share_of(tallies, it)) else size
  follow(tab, vendor.label.first_bytes(1).repeat(right).pad_end(size, 'x'))
}

// From the first screen, plays a whole morning to these tallies.
pub fn play_morning(tab: BrowserTab, vendor: Vendor, tallies: [Int]) {
  begin_and_walk(tab, vendor, 0)
  for _ in 0..9 {
    play_for_tallies(tab, vendor, tallies)
    tab.click("Walk on")
  }
}

// Opens the page in a browser that has saved these entries.
pub fn open_with(saved: [Entry]) -> BrowserTab {
  tab = open_market()
  for entry in saved {
    tab.store(:unsent, keys.entry(entry.morning.id), entry.encode())
  }

  expect not asks_to_reload(tab)
  tab
}

// Saves a morning as another tab would. A page that's frozen, or in the back/forward cache, doesn't
// hear of it.
pub fn store_morning(tab: BrowserTab, played: Morning, is_heard: Bool = true) {
  tab.store(:unsent, keys.morning, played.encode(), is_heard: is_heard)
}

pub fn stored_morning(tab: BrowserTab) -> Morning? {
  morning.decode_unfinished(try tab.stored(:unsent, keys.morning))
}

// Reopening the page at a saved morning spares a test minutes of frames.
pub fn reopen_at(tab: BrowserTab, played: Morning) {
  store_morning(tab, played)
  expect not asks_to_reload(tab)
}

// Opens the page at the score of this round, of which the first is 1. The morning is Mira's, and
// has the id "a" and the tallies 14, 12 and 11.
pub fn open_at_score(number: Int) -> BrowserTab {
  tab = open_market()
  reopen_at(tab, at_score(number, "a", :mira, [14, 12, 11]))
  tab
}

pub fn two_tabs_at_score(number: Int) -> (BrowserTab, BrowserTab) {
  (open_at_score(number), open_market())
}

pub fn finish_from_noon(tab: BrowserTab, id: Str, vendor: Vendor, tallies: [Int]) {
  reopen_at(tab, at_noon(id, vendor, tallies))
  tab.click("Walk on")
}

// The notebook's rows, each as its vendor and three tallies.
pub fn listed(tab: BrowserTab) -> List<Text> {
  cells = tab.texts(css("tbody td:is(:nth-child(2), :nth-child(3), :nth-child(4), :nth-child(5))"))
  cells.chunks(4).map(it => it.join(" "))
}

pub fn listed_in_new_tab() -> List<Text> {
  tab = open_market()
  if not tab.is_visible("Notebook") { return [] }
  tab.click("Notebook")
  listed(tab)
}

// Presses "Remove" in a row of the notebook, of which the first is 1.
pub fn press_remove(tab: BrowserTab, row: Int) {
  tab.click(css("tbody tr:nth-child({row}) button", text: "Remove"))
}

// The pooled verdict at the head of the notebook, and the figures beside its bars.
pub fn pooled(tab: BrowserTab) -> List<Text> { tab.texts(css(".pool h3, .pool .figure")) }
