// The lines of JSON that the microscope's controller and the worker send each other.
import json { Json }
import ./grid { Index, Spot }
import ./journal { Permit }
import ./layer { LayerNumber }

pub type Request =
  | tile(Arrival)
  | abandon(Abandonment)
  | restore(Restoration)
  | accept(Acceptance)
  | ask(Question)

pub Request is Json { tag = :member("type") }

pub type Message =
  | waiting(Waiting)
  | retake(Retake)
  | abandoned(Abandonment)
  | restored(Restoration)
  | accepted(Acceptance)
  | stuck(Stuck)
  | hold
  | resume
  | cut(Permit)
  | refused(Refused)

pub Message is Json { tag = :member("type") }

// Controllers get one reply for a take that's out of range either way, and only the layer can tell
// that one is too high. So this message has to stay the same as `layer.Refusal.take_too_high`.
pub type AnnouncedTake = Int where it >= 1, "must be 1 to 1000000000"

pub type FileName = Text where is_below_folder(it), "must be a path inside the tiles folder"
pub type Reason = Text where not it.is_blank(), "can't be blank"

pub data Arrival {
  layer: LayerNumber,
  row: Index,
  column: Index,
  take_number: AnnouncedTake,
  file: FileName,
}

pub Arrival is Json { take_number as "take" }

pub data Abandonment { layer: LayerNumber, row: Index, column: Index, reason: Reason }
pub data Restoration { layer: LayerNumber, row: Index, column: Index }

// The take may be any number, since one that's out of range is refused like any other wrong take.
pub data Acceptance {
  layer: LayerNumber,
  row: Index,
  column: Index,
  take_number: Int,
  reason: Reason,
}

pub Acceptance is Json { take_number as "take" }

pub data Question { layer: LayerNumber }

pub data Waiting { layer: LayerNumber, tiles: List<Wanted> }
pub data Wanted { row: Index, column: Index, take_number: Int }
pub Wanted is Json { take_number as "take" }

// Only fading is named as the reason for a `retake` or a `stuck`.
pub type Cause = | faded

pub data Retake {
  layer: LayerNumber,
  row: Index,
  column: Index,
  take_number: Int,
  reason: Cause? = none,
}

pub Retake is Json { take_number as "take" }

pub data Stuck { layer: LayerNumber, tiles: List<Spot>, reason: Cause? = none }
pub data Refused { line: Int, reason: Text }

fn is_below_folder(name: Str) -> Bool {
  not name.has(0) and name.split('/').all(part => part != "" and part != "." and part != "..")
}
