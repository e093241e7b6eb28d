// The switch that puts the voices at their stalls.
import ../state/placing

pub view StallSwitch() {
  <label>
    <input
      type="checkbox"
      role="switch"
      checked={placing.chosen is :stalls}
      on.change={placing.choose(if checked { :stalls } else { :middle })}
    />
    "Voices from their stalls"
  </label>
}
