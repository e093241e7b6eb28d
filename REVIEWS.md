# Reviews

## 2027-01-08, of commit 8cef67f

### Bugs

Both were seen in the built page, in Chromium with a profile on disk. To "crash" is to kill all of its
processes with SIGKILL, and then open the page again with the same profile.

**1. After a crash, the page opens at an earlier round, and playing on destroys the later ones.**

- *Input.* In a new profile, follow Kofi. Play 6:00, walk on, and play 7:00. Crash about three seconds
  after its score appears. Wait five seconds on the reopened page, and then play the round that it offers.
- *Right answer.* The page is at 7:00's score. README.md's decision 5 says that a round is saved when
  its score appears, and that the page reopens at the score that you hadn't walked on from. README.md
  also says that saves are restored after a crash.
- *What it did.* It showed 6:00's briefing, "The empty square", with no notice, though by then storage
  held both rounds. Finishing 6:00 again saved over them, and a reload didn't bring them back.
- *Also seen.* A crash at the score of 6:00, 8:00 or 9:00 reopened at that hour's briefing, and the next
  try replaced the score. After a new try at noon and "Walk on", a crash reopened at the earlier try's
  score, and walking on again said "Another tab finished this morning first", with no other tab. That
  score came back even when the notebook had been emptied before the crash. The notebook itself was right.
- *How often.* In all six crashes that came two or three seconds after a save. One that came after
  eleven seconds, and a normal quit, reopened rightly.

**2. After a crash, the workshop shows an earlier crowd, and the next change destroys the saved one.**

- *Input.* In a new profile, press "Build your own crowd" and "Close a stall", and wait six seconds.
  Open three stalls, and move Bruno's pitch and Kofi's vowel to the far right. Crash two seconds later.
  Wait five seconds on the reopened page, open the workshop, move Bruno's pace, and reload.
- *Right answer.* Four rivals, as they were tuned, since decision 5 says that your crowd is saved.
- *What it did.* It showed Bruno alone, at his old pitch, with no notice, though by then storage held
  the tuned crowd. Moving the slider saved over that for good. The switch, which was flipped just before
  the crash, did come back.

### For the owner to decide

Each of these was seen. README.md allows them, or is silent.

1. **Should a forgotten tab be able to wipe out a morning without asking?** Leave a tab on the first
   screen, get to noon's score in another, and close that one. In the first, press Follow and play 6:00:
   all nine rounds are gone. It happens within one morning too. A tab that was left at 6:00's score
   pressed "Walk on", and the 7:00 and 8:00 that had been played in a closed tab were gone. README.md
   gives the limit, "the last saved", but the page never warns of it.
2. **Should the six tallied rounds stay in the middle with the switch on?** They do, so only three of
   the nine rounds have stalls. That keeps direction out of the verdict, and is still to be confirmed.
3. **Three briefings say that the rivals "close in from both sides",** and also "All voices come from the
   middle." The first is about the scales, but beside the switch it can be read as left and right.
4. **Should a round count if the browser's "Leave?" question covered it?** Press reload during call 1,
   and cancel once the round is over. It's scored with "7 calls unanswered", though no answer could be
   given. A new try mends that.
5. **An unreadable entry can't be removed by itself.** Its notice stays until the notebook is emptied,
   good mornings and all. If it's the only entry, there's no "Notebook" button with which to do that.

### Tried, with nothing found

- The proved rules for slips, counts and verdicts, against a separate model, as the built page shows
  them: 150 random scores with 75 slips, and a notebook that grew to 40 random mornings.
- 56 crowds of extreme voices, with one, two or four rivals, recorded with the switch off and on. A turn's
  power at the stalls was from 0.8 dB below the middle's to 0.2 dB above it. The highest peak was 0.88.
- Storage that's blocked altogether, and arrow keys after a click on the background.
- Double clicks on Follow, Listen, Stop, "Try new calls" and "Walk on", in four window sizes.
- Removing the only row on the notebook's last page, and pictures of the notebook and a score at 360 pixels.

Only Chromium was tried, and nothing was checked by ear.

## 2027-01-08, a second look, of commit 95e1572

The code is the same as above, so those two bugs and five questions still stand. They weren't tried again.

### Bug

**After the browser's Back button, the page is at an earlier round, and one press destroys the later ones.**
It takes just one tab, and no crash. It was seen in Chromium, in real time, and in the release build too.

- *Input.* Follow Mira, and play 6:00. At its score, go to another page in the same tab, and then come
  back by the game's address, as a bookmark does. Play on to noon's score. Press Back twice, press
  "Walk on", and reload.
- *Right answer.* Coming back shows noon's score, or at least doesn't lose it without a word. Decision 5
  says that a round is saved when its score appears, and that the page reopens at the score that you
  hadn't walked on from. README.md's "the last saved" chooses between mornings or tabs, and here there's
  one of each.
- *What it did.* It showed 6:00's score, with no notice, though storage held all nine rounds. "Walk on"
  saved over them, and the reload opened at 7:00's briefing. Eight rounds were gone, and nothing had asked.
- *Also seen.* The workshop does the same. Back showed the two rivals from the earlier visit, and moving
  one slider saved them over a tuned crowd of four.
- *How often.* Each time, with up to four minutes between leaving and Back. With Chromium's back/forward
  cache turned off, Back opened at the right round. Before the reload, going Forward twice and walking on
  rescues the morning, but nothing says so, and a reload straight after Forward lost it without asking.

This is close to the first question above, about a forgotten tab, and is best settled along with it.

### For the owner to decide

1. **Should the score work in a high-contrast theme?** With forced colors on a black ground, it has no
   colors, the followed calls aren't marked, and the thread can hardly be seen. The summary's bars and most
   of its legend's dots vanish. The sentences, arrows and figures remain.
2. **On a phone, noon's scales can put your vendor over the wrong step.** Faces that share a step spread
   into the next. At 390 pixels and narrower, the middle of Mira's face is in the columns of “ah” and
   "drawling", though she's “eh” and "slow". The right words are still bold.
3. **Should a crowd that the browser refused be tried again, as an entry and the switch are?** With
   storage full, open a stall, then remove a morning to make room, and press Follow. The notice goes, but
   the crowd is still unsaved. The browser asks before a reload, and then the new stall is gone.

### Tried, with nothing found

- Ticket case 7, from saves that the build before the switch (00c5f32) really made. With the switch off,
  two signatures, a round of five and "up close" match that build's samples to a millionth.
- About 7,000 random steps in one tab, with 310 reloads and 80 finished mornings. Nothing panicked, each
  reload came back to the right place, and the notebook's count changed only at noon or after a yes.
- Closing, leaving or reloading just after "Walk on", 27 times, and putting the clock back by 400 days.
- Web Audio in real time: suspending it, freezing the page, and leaving in mid-round and coming Back. With
  the processor slowed 20 times, no note was scheduled late.
- Whether a double click on Remove, "Empty the notebook" or "Choose another vendor" lands on the dialog's
  yes, in 15 window sizes. Enter held down there and on Up, and late taps on a touch screen.
- Plain HTTP under a host name, dark mode, another time zone, and pictures at 320 pixels.

Only Chromium was tried, and nothing was checked by ear.
