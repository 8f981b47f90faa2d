// The work that's waiting, the strips that it keeps in memory, and whether to hold the microscope.
//
// A strip is *parked* until the tile across its seam has been read. It then joins a comparison, and
// is freed when that's done. Parked strips can wait for as long as the microscope does, so they get
// only half of the memory. The rest drains with no help from the microscope, and so every hold
// ends.
import ./grid { Seam, Spot }
import ./layer { Layer, Shot }
import ./strips { Strip }

const strips_per_tile = 4

// Half of the capacity has to hold one tile's comparisons.
pub const min_capacity = 4 * strips_per_tile
pub type Capacity = Int where min_capacity <= it <= 1 << 56

// One tile's side of a seam. If the strip isn't in memory, it's read from the file again.
pub data Side { shot: Shot, strip: Strip? }

pub data Comparison { seam: Seam, first: Side, second: Side }

pub type Backlog {
  pub readonly capacity: Capacity,  // in strips
  unread: Deque<Spot> = Deque(),
  in_line: Set<Spot> = Set(),  // the same spots
  parked: Map<Seam, Side> = Map(),
  comparisons: Deque<Comparison> = Deque(),
  pub readonly is_holding: Bool = false,
}
  claim 2 * @parked.size <= @capacity
  claim @parked.size + 2 * @comparisons.size <= @capacity

  // However often a tile is announced or restored, it waits to be read only once.
  claim @lists_each_once()

spec fn Backlog.lists_each_once(self) -> Bool {
  every spot: Spot {
    @unread.count(waiting => waiting == spot) == if @in_line.has(spot) { 1 } else { 0 }
  }
}

pub fn Backlog.new(capacity: Capacity) -> Backlog { Backlog { capacity } }

pub fn Backlog.is_empty(self) -> Bool { @unread.is_empty() and @comparisons.is_empty() }

fn Backlog.used(self) -> Int { @parked.size + 2 * @comparisons.size }

// Each strip of another tile may turn into a comparison, which holds two.
pub fn Backlog.has_room(self) -> Bool {
  claim if @comparisons.is_empty() { result }
  claim result == (@parked.size + 2 * (@comparisons.size + 4) <= @capacity)

  @used() + 2 * strips_per_tile <= @capacity
}

// Whichever picture the tile has when its turn comes is the one that's read.
pub fn Backlog.add_unread(edit self, spot: Spot) {
  claim @unread.has(spot)

  if @in_line.has(spot) { return }
  @in_line.add(spot)
  @unread.push_back(spot)
}

// Returns the next picture to read, if there's room for it. Only one may be read at a time.
pub fn Backlog.next_unread(edit self, current: Layer) -> Shot? {
  claim if result is not none { @has_room() } else { @unread.is_empty() or not @has_room() }

  if not @has_room() { return none }
  while @unread.pop_front() is some(spot) {
    invariant @lists_each_once()

    @in_line.swap_remove(spot)
    tile = current.tile(spot)
    if tile.status is :unread and tile.shot is some(shot) { return shot }
  }

  none
}

// Takes the strips of a picture that has just been read.
pub fn Backlog.add_strips(edit self, current: Layer, shot: Shot, take cut: List<(Seam, Strip)>) {
  require @has_room(), cut.size <= strips_per_tile

  for done, (seam, strip) in take cut {
    invariant @used() + 2 * (strips_per_tile - done) <= @capacity

    @add_side(current, seam, Side { shot, strip })
  }
}

fn Backlog.add_side(edit self, current: Layer, seam: Seam, take side: Side) {
  proved require @used() + 2 <= @capacity
  claim @used() <= (old self).used() + 2

  is_first = side.shot.spot == seam.first
  waiting = @parked.swap_remove(seam)
  shot = current.readable_shot(if is_first { seam.second() } else { seam.first }) else {
    if 2 * (@parked.size + 1) <= @capacity { @parked[seam] = side }
    return
  }

  // A strip that was parked for an earlier take is of no use.
  other = if waiting is some(parked) and parked.shot == shot {
    parked
  } else {
    Side { shot, strip: none }
  }

  (first, second) = if is_first { (side, other) } else { (other, side) }
  @comparisons.push_back(Comparison { seam, first, second })
}

pub fn Backlog.next_comparison(edit self, current: Layer) -> Comparison? {
  claim if result is none { @comparisons.is_empty() }

  while @comparisons.pop_front() is some(next) {
    is_wanted = current.readable_shot(next.seam.first) == next.first.shot
      and current.readable_shot(next.seam.second()) == next.second.shot
    if is_wanted { return next }
  }

  none
}

// Holds the microscope when memory is full, and until all the waiting work has been started.
pub fn Backlog.update_hold(edit self) {
  claim if not @has_room() { @is_holding }
  claim if @is_empty() { not @is_holding }

  @is_holding = not @has_room() or (@is_holding and not @is_empty())
}

// Frees the strips whose neighbors never came.
pub fn Backlog.forget_parked(edit self) {
  claim if (old self).is_empty() { @holds_nothing() }

  @parked.clear()
}

pub spec fn Backlog.holds_nothing(self) -> Bool {
  @unread.is_empty() and @parked.is_empty() and @comparisons.is_empty()
}
