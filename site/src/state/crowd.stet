// The rivals' voices in a crowd that the listener builds.
import ../rules/voice { Step, Trait, Voice }

// None of these is a vendor's own voice, so a new rival never starts as the target's twin.
const newcomers = [
  Voice { pitch: :middle, vowel: :ah, pace: :steady },
  Voice { pitch: :deep, vowel: :oo, pace: :drawling },
  Voice { pitch: :soaring, vowel: :ee, pace: :racing },
  Voice { pitch: :deep, vowel: :ah, pace: :racing },
]

pub var voices: List<Voice> = [newcomers[0], newcomers[1]]

pub live can_add = @voices.size < newcomers.size
pub live can_remove = @voices.size > 1

pub fn add() {
  if @can_add { @voices.push(newcomers[@voices.size]) }
}

pub fn remove() {
  if @can_remove { _ = @voices.pop() }
}

pub fn tune(rival: Size, of: Trait, step: Step) {
  @voices[rival] = @voices[rival].with_step(of, step)
}
