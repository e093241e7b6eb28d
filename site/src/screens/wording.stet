// The sentences that the page builds from its data.
import ../rules/voice { Trait, Voice }

pub fn step_name(voice: Voice, of: Trait) -> Text {
  match of {
    :pitch => voice.pitch.name
    :vowel => "“{voice.vowel.name}”"
    :pace => voice.pace.name
  }
}

pub fn describe(voice: Voice) -> Text { Trait.all.map(of => step_name(voice, of)).join(" · ") }
