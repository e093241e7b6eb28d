// The rivals' voices in a crowd that the listener builds.
import ../rules/voice { Step, Trait, Voice }

// None of these is a vendor's own voice, so a new rival never starts as the target's twin.
const newcomers = [
  Voice { pitch: :middle, vowel: :ah, pace: :steady },
  Voice { pitch: :deep, vowel: :oo, pace: :drawling },
  Voice { pitch: :soaring, vowel: :ee, pace: :racing },
  Voice { pitch: :deep, vowel: :ah, pace: :racing },
]

// A stall keeps its voice while it's closed.
var stalls = newcomers
var open_count: Size = 2

pub live voices: List<Voice> = @stalls[..@open_count]
pub live is_tuned = @stalls != newcomers
pub live can_add = @open_count < @stalls.size
pub live can_remove = @open_count > 1

pub fn add() {
  if @can_add { @open_count += 1 }
}

pub fn remove() {
  if @can_remove { @open_count -= 1 }
}

pub fn tune(rival: Size, of: Trait, step: Step) {
  @stalls[rival] = @stalls[rival].with_step(of, step)
}
