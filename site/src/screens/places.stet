// The switch that puts the voices at their stalls, and what it means for the next round.
import ../state/placing
import ../state/stage
import ./wording

pub view StallSwitch() {
  <label>
    <input
      type="checkbox"
      role="switch"
      checked={placing.chosen is :stalls}
      on.change={placing.choose(if checked { :stalls } else { :middle })}
    />
    "Voices from their stalls"
  </label>
}

pub view Places() {
  <div class="places">
    <StallSwitch/>
    <p class="footnote" role="status">
      <span>{wording.places(stage.placement)}</span>
      if stage.placement != placing.chosen {
        " " <span>"This round tests one difference, and direction would be a second."</span>
      }
    </p>
  </div>
}
