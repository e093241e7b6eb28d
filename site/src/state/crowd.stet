// The rivals' voices in a crowd that the listener builds.
import json { Json }
import ../rules/vendor { Vendor }
import ../rules/voice { Step, Trait, Voice }
import ./saving

// None of these is a vendor's own voice, so a new rival never starts as the target's twin.
const newcomers = [
  Voice { pitch: :middle, vowel: :ah, pace: :steady },
  Voice { pitch: :deep, vowel: :oo, pace: :drawling },
  Voice { pitch: :soaring, vowel: :ee, pace: :racing },
  Voice { pitch: :deep, vowel: :ah, pace: :racing },
]

type OpenCount = Int where 1 <= it <= 4

// A stall keeps its voice while it's closed. Who keeps each stall depends on whom the crowd was
// built around, so that's saved too.
data Crowd { stalls: [Voice; 4], open_count: OpenCount, around: Vendor }
Crowd is Json { is_saved = true }

// It's read just once, so that another tab can't retune a crowd that's being listened to.
var saved_text = saving.crowd_text()
live saved: Crowd? = if @saved_text is some(text) { json.try_decode<Crowd>(text) } else { none }
live on_reload: Crowd = @saved else Crowd { stalls: newcomers, open_count: 2, around: :mira }
var crowd = @on_reload

pub live voices: List<Voice> = @crowd.stalls[..@crowd.open_count]
pub live built_around = @crowd.around
pub live can_add = @crowd.open_count < @crowd.stalls.size
pub live can_remove = @crowd.open_count > 1
pub live is_unreadable = @saved_text is not none and @saved is none

pub live is_unsaved =
  @crowd.stalls != @on_reload.stalls or @crowd.open_count != @on_reload.open_count

pub fn add(around: Vendor) {
  if @can_add { @crowd.open_count += 1 }
  save(around)
}

pub fn remove(around: Vendor) {
  if @can_remove { @crowd.open_count -= 1 }
  save(around)
}

pub fn tune(around: Vendor, rival: Size, of: Trait, step: Step) {
  @crowd.stalls[rival] = @crowd.stalls[rival].with_step(of, step)
  save(around)
}

fn save(around: Vendor) {
  @crowd.around = around
  text = json.encode(@crowd)
  if saving.save_crowd(text) { @saved_text = text }
}
