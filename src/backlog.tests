import random
import ./fixtures { at, shot_of }
import ./grid { Grid, Spot }

// A strip whose pixels say which picture it came from.
fn strip_of(shot: Shot) -> Strip {
  pixels: List<u16> = [u16(shot.spot.row), u16(shot.spot.column), u16(shot.take_number)]
  Strip { length: 3, pixels, white: 255 }
}

fn Backlog.announce(edit self, edit current: Layer, spot: Spot, take_number: Int = 1) {
  current.apply(:arrived(shot_of(spot, take_number)))
  @add_unread(spot)
}

// Returns false if there was nothing to read, or no room.
fn Backlog.read_one(edit self, edit current: Layer) -> Bool {
  shot = @next_unread(current) else return false
  expect current.mark_readable(shot)
  @add_strips(current, shot, current.grid.seams_of(shot.spot).map(seam => (seam, strip_of(shot))))
  true
}

test "the microscope is held when memory fills, and released when the work has drained" {
  var current = Layer.new(1, Grid { rows: 4, columns: 4 }, 2), backlog = Backlog.new(16)
  for spot in current.grid.spots() { backlog.announce(edit current, spot) }
  backlog.update_hold()
  expect not backlog.is_holding

  while backlog.read_one(edit current) {}
  backlog.update_hold()
  expect backlog.is_holding

  while not backlog.is_empty() {
    expect backlog.is_holding
    expect backlog.read_one(edit current) or backlog.next_comparison(current) is not none
    backlog.update_hold()
  }

  expect not backlog.is_holding
}

test "in any order, each seam is compared once, with the right strips" (seed: u8, is_tight: Bool) {
  var rng = random.new(seed), current = Layer.new(1, Grid { rows: 5, columns: 6 }, 2)
  var backlog = Backlog.new(if is_tight { 16 } else { 1000 }), spots = current.grid.spots()
  rng.shuffle(edit spots)
  for spot in spots { backlog.announce(edit current, spot) }

  var compared = List<Seam>()
  while not backlog.is_empty() {
    if rng.chance(0.6) and backlog.read_one(edit current) { continue }
    Comparison { seam, first, second } = backlog.next_comparison(current) else continue
    compared.push(seam)
    expect first.shot.spot == seam.first and second.shot.spot == seam.second()
    for side in [first, second] {
      expect side.strip == strip_of(side.shot) or (is_tight and side.strip is none)
    }
  }

  expect compared.size == current.grid.seams().size
  expect Set.of(compared) == Set.of(current.grid.seams())
}

test "work for a replaced picture is dropped, and the neighbor is read again" {
  var current = Layer.new(1, Grid { rows: 1, columns: 2 }, 2), backlog = Backlog.new(16)
  for spot in current.grid.spots() { backlog.announce(edit current, spot) }
  while backlog.read_one(edit current) {}
  backlog.announce(edit current, at(0, 0), 2)
  backlog.announce(edit current, at(0, 0), 3)
  while backlog.read_one(edit current) {}

  next = backlog.next_comparison(current) else panic("the seam has to be compared")
  expect next.first.strip == strip_of(shot_of(at(0, 0), 3))
  expect next.second == Side { shot: shot_of(at(0, 1)), strip: none }
  expect backlog.is_empty()
}
