// The rivals' voices in a crowd that the listener builds.
import json { Json }
import ../rules/lessons
import ../rules/vendor { Vendor }
import ../rules/voice { Step, Trait, Voice }
import ./refusals
import ./saving

// None of these is a vendor's own voice, so a new rival never starts as the target's twin.
const newcomers = [
  Voice { pitch: :middle, vowel: :ah, pace: :steady },
  Voice { pitch: :deep, vowel: :oo, pace: :drawling },
  Voice { pitch: :soaring, vowel: :ee, pace: :racing },
  Voice { pitch: :deep, vowel: :ah, pace: :racing },
]

type OpenCount = Int where 1 <= it <= 4

// A stall keeps its voice while it's closed. Who keeps each stall depends on whom the crowd was
// built around, so that's saved too.
data Crowd { stalls: [Voice; 4], open_count: OpenCount, around: Vendor }
Crowd is Json { is_saved = true }

// What was saved when this tab last looked.
var saved_text = saving.crowd_text
live saved: Crowd? = if @saved_text is some(text) { json.try_decode<Crowd>(text) } else { none }
live on_reload: Crowd = @saved else Crowd { stalls: newcomers, open_count: 2, around: :mira }
var crowd = @on_reload

pub live voices: List<Voice> = @crowd.stalls[..@crowd.open_count]
pub live built_around = @crowd.around
pub live can_add = @crowd.open_count < @crowd.stalls.size
pub live can_remove = @crowd.open_count > 1
pub live is_unreadable = @saved_text is not none and @saved is none

pub live is_unsaved =
  @crowd.stalls != @on_reload.stalls or @crowd.open_count != @on_reload.open_count

// Takes up a crowd that another tab has saved, and says whether there was one. So a crowd that was
// refused, or whose save is damaged, stays until then.
pub fn take_up_newer() -> Bool {
  saving.read_crowd()
  if saving.crowd_text == @saved_text { return false }
  @saved_text = saving.crowd_text
  @crowd = @saved else return false
  refusals.give_way(:crowd)
  true
}

pub type Edit = open_stall | close_stall | tune(rival: Vendor, of: Trait, step: Step)

pub fn change(made: Edit, around: Vendor) {
  match made {
    :open_stall => if @can_add { @crowd.open_count += 1 }
    :close_stall => if @can_remove { @crowd.open_count -= 1 }
    :tune(rival, of, step) => {
      // A newer crowd may have made this rival the target, who has no stall to tune.
      at = lessons.cast(around, @crowd.stalls).find_where(it => it.vendor == rival) else return
      @crowd.stalls[at] = @crowd.stalls[at].with_step(of, step)
    }
  }

  @crowd.around = around
  save()
}

fn save() {
  text = json.encode(@crowd)
  is_saved = saving.save_crowd(text)
  refusals.note(:crowd, is_saved)
  if is_saved { @saved_text = text }
}
