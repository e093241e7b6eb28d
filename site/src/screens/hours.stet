// The hours of the morning, with the present one marked.
import ../rules/lessons
import ../state/current

pub view Hours() {
  <ol class="hours drawing" aria-label="Round {current.walked.size + 1} of {lessons.times.size}">
    for at, time in lessons.times key at {
      <li class.past={at < current.walked.size} aria-current={at == current.walked.size}>{time}</li>
    }
  </ol>
}
