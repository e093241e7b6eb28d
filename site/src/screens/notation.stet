// Phrases written down, with a bead for each syllable that sits higher for a higher note.
import icons { Icon }
import ../rules/calls { Call }
import ../rules/voice { Pace }
import ../sound/melody { Note, Phrase }

const units_a_second = 50.0
const bead_size = 7.0

// It's drawn in the color of the text around it.
pub view Beads(phrase: Phrase, pace: Pace) {
  notes = phrase.notes(pace)

  <svg
    class="beads"
    viewBox="-2 -20 {phrase.seconds() * units_a_second + 4.0} 40"
    aria-hidden="true"
  >
    <polyline points={notes.map(it => "{middle(it)},{height(it)}").join(" ")}/>
    for at, note in notes key at {
      width = max(note.length * units_a_second - 3.0, bead_size)
      <rect
        x={middle(note) - width / 2.0}
        y={height(note) - bead_size / 2.0}
        width={width}
        height={bead_size}
        rx={bead_size / 2.0}
      />
    }
  </svg>
}

fn middle(note: Note) -> F64 { (note.start + note.length / 2.0) * units_a_second }

fn height(note: Note) -> F64 { -4.0 * note.semitones }

pub table arrow_icon(call: Call) -> icons.Drawing {
  :rise => icons.arrow_up_right
  :fall => icons.arrow_down_right
}

expect arrow_icon(:rise) == icons.arrow_up_right and arrow_icon(:fall) == icons.arrow_down_right

// One of the listener's answers.
pub view Arrow(call: Call) {
  <Icon name={arrow_icon(call)}/>
  <span class="sr-only">{call.name}</span>
}
