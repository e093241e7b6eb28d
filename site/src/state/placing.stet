// The switch "Voices from their stalls", which is the same in every tab.
import ../rules/placement { Placement }
import ./refusals
import ./saving

live saved: Placement = Placement.from_name(saving.placement_text else "") else :middle

// A choice that the browser has refused lasts until it's saved, or until another tab's is.
pub live chosen: Placement =
  Placement.all.first_where(it => refusals.held.has(:placement(it))) else @saved

pub live is_unsaved = @chosen != @saved

task follow_what_is_saved {
  restart on saving.placement_text

  refusals.release(:placement(@chosen))
}

pub fn choose(placement: Placement) {
  refusals.release(:placement(@chosen))
  if placement != @saved { save(placement) }
}

pub fn save_held() {
  if @is_unsaved { save(@chosen) }
}

fn save(placement: Placement) {
  refusals.note(:placement(placement), saving.save_placement(placement.name))
}
