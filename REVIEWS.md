# Reviews

## 2027-01-08, of commit 8cef67f

### Bugs

Both were seen in the built page, in Chromium with a profile on disk. To "crash" is to kill all of its
processes with SIGKILL, and then open the page again with the same profile.

**1. After a crash, the page opens at an earlier round, and playing on destroys the later ones.**

- *Input.* In a new profile, follow Kofi. Play 6:00, walk on, and play 7:00. Crash about three seconds
  after its score appears. Wait five seconds on the reopened page, and then play the round that it offers.
- *Right answer.* The page is at 7:00's score. README.md's decision 5 says that a round is saved when
  its score appears, and that the page reopens at the score that you hadn't walked on from. README.md
  also says that saves are restored after a crash.
- *What it did.* It showed 6:00's briefing, "The empty square", with no notice, though by then storage
  held both rounds. Finishing 6:00 again saved over them, and a reload didn't bring them back.
- *Also seen.* A crash at the score of 6:00, 8:00 or 9:00 reopened at that hour's briefing, and the next
  try replaced the score. After a new try at noon and "Walk on", a crash reopened at the earlier try's
  score, and walking on again said "Another tab finished this morning first", with no other tab. That
  score came back even when the notebook had been emptied before the crash. The notebook itself was right.
- *How often.* In all six crashes that came two or three seconds after a save. One that came after
  eleven seconds, and a normal quit, reopened rightly.

**2. After a crash, the workshop shows an earlier crowd, and the next change destroys the saved one.**

- *Input.* In a new profile, press "Build your own crowd" and "Close a stall", and wait six seconds.
  Open three stalls, and move Bruno's pitch and Kofi's vowel to the far right. Crash two seconds later.
  Wait five seconds on the reopened page, open the workshop, move Bruno's pace, and reload.
- *Right answer.* Four rivals, as they were tuned, since decision 5 says that your crowd is saved.
- *What it did.* It showed Bruno alone, at his old pitch, with no notice, though by then storage held
  the tuned crowd. Moving the slider saved over that for good. The switch, which was flipped just before
  the crash, did come back.

### For the owner to decide

Each of these was seen. README.md allows them, or is silent.

1. **Should a forgotten tab be able to wipe out a morning without asking?** Leave a tab on the first
   screen, get to noon's score in another, and close that one. In the first, press Follow and play 6:00:
   all nine rounds are gone. It happens within one morning too. A tab that was left at 6:00's score
   pressed "Walk on", and the 7:00 and 8:00 that had been played in a closed tab were gone. README.md
   gives the limit, "the last saved", but the page never warns of it.
2. **Should the six tallied rounds stay in the middle with the switch on?** They do, so only three of
   the nine rounds have stalls. That keeps direction out of the verdict, and is still to be confirmed.
3. **Three briefings say that the rivals "close in from both sides",** and also "All voices come from the
   middle." The first is about the scales, but beside the switch it can be read as left and right.
4. **Should a round count if the browser's "Leave?" question covered it?** Press reload during call 1,
   and cancel once the round is over. It's scored with "7 calls unanswered", though no answer could be
   given. A new try mends that.
5. **An unreadable entry can't be removed by itself.** Its notice stays until the notebook is emptied,
   good mornings and all. If it's the only entry, there's no "Notebook" button with which to do that.

### Tried, with nothing found

- The proved rules for slips, counts and verdicts, against a separate model, as the built page shows
  them: 150 random scores with 75 slips, and a notebook that grew to 40 random mornings.
- 56 crowds of extreme voices, with one, two or four rivals, recorded with the switch off and on. A turn's
  power at the stalls was from 0.8 dB below the middle's to 0.2 dB above it. The highest peak was 0.88.
- Storage that's blocked altogether, and arrow keys after a click on the background.
- Double clicks on Follow, Listen, Stop, "Try new calls" and "Walk on", in four window sizes.
- Removing the only row on the notebook's last page, and pictures of the notebook and a score at 360 pixels.

Only Chromium was tried, and nothing was checked by ear.
