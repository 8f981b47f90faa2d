// Decides what to do about a layer that has settled. The session then does it.
import ./blame
import ./caution
import ./grid { Spot, in_grid_order }
import ./layer { Layer }
import ./protocol { Cause }
import ./soundness { gap_count, is_abandoned }

// The lists go row by row.
pub type Ruling =
  | sound
  | retake(List<Spot>, Cause?)
  | stuck(List<Spot>, Cause?)
  | give_up(Set<Spot>)

pub spec fn Ruling.new_gaps(self) -> Set<Spot> {
  if self is :give_up(spots) { spots } else { Set() }
}

// A round deals with just one kind of trouble: fading, or else faults, or else second looks.
pub fn rule_on(current: Layer, tolerance: F64, max_abandoned: Size) -> Ruling {
  spec is_faultless =
    soundness.has_no_faded_tile(current) and soundness.has_no_fault(current, tolerance)
  claim (result is :sound)
    == (is_faultless and every spot: Spot { not soundness.is_owed_second_look(current, spot) })
  claim if is_faultless { result is :sound | :retake(_, _) }
  claim if result is :retake(spots, _) {
    every spot in spots { not is_abandoned(current, spot) }
  }

  claim if result is :give_up(spots) {
    soundness.has_no_faded_tile(current)
      and soundness.can_spare(current, spots)
      and gap_count(current) + spots.size <= min(max_abandoned, current.grid.tile_count() - 1)
      and every spot in spots { current.tile(spot).retakes >= current.max_retakes }
  }

  if on_fading(current) is some(ruling) { return ruling }
  if on_faults(current, tolerance, max_abandoned) is some(ruling) { return ruling }
  on_second_looks(current) else :sound
}

// The tissue may really have changed, so only an operator can settle what retakes don't.
fn on_fading(current: Layer) -> Ruling? {
  faded = current.faded()
  if faded.is_empty() { return none }

  to_retake = faded.filter(spot => current.has_retakes_left(spot))
  if to_retake.is_empty() { :stuck(faded, :faded) } else { :retake(to_retake, :faded) }
}

fn on_faults(current: Layer, tolerance: F64, max_abandoned: Size) -> Ruling? {
  blame.Suspects { to_retake, exhausted } = blame.find_suspects(current, tolerance)
  if not to_retake.is_empty() { return :retake(in_grid_order(to_retake), none) }
  if exhausted.is_empty() { return none }

  if has_room_for_gaps(current, exhausted.size, max_abandoned)
      and caution.can_give_up(current, exhausted) {
    :give_up(exhausted)
  } else {
    :stuck(in_grid_order(exhausted), none)
  }
}

// However large the allowance is, it doesn't ask for a layer with no tile.
fn has_room_for_gaps(current: Layer, count: Size, max_abandoned: Size) -> Bool {
  gaps = current.abandoned_count() + count
  gaps <= max_abandoned and gaps < current.grid.tile_count()
}

fn on_second_looks(current: Layer) -> Ruling? {
  owed = caution.second_looks(current)
  if owed.is_empty() { return none }

  prove soundness.is_owed_second_look(current, owed[0])
  :retake(owed, none)
}
