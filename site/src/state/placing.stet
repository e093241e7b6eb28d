// The switch "Voices from their stalls", which is the same in every tab.
import ../rules/placement { Placement }
import ./saving

live saved: Placement = Placement.from_name(saving.placement_text else "") else :middle

// A choice that the browser has refused lasts until it's saved, or until another tab's is.
var held: Placement? = none

pub live chosen: Placement = @held else @saved
pub live is_unsaved = @chosen != @saved

task follow_what_is_saved {
  restart on saving.placement_text

  @held = none
}

pub fn choose(placement: Placement) {
  @held = placement
  save_held()
}

pub fn save_held() {
  if @is_unsaved { saving.save_placement(@chosen.name) }
}
