// Hands a planner each missing piece once, after its missing parents have been placed and at a time
// when they're ready. The planner only has to choose a member for it.
import ./lineage { Lineage, PieceId }
import ./protocol { Census }
import ./start_queue { StartQueue }

// For each piece that a member holds or is to build, which member that is and when it'll have it.
pub data Placement { member: Size, ready_at: Duration }

pub type Frontier {
  pub readonly lineage: read Lineage,
  pub readonly census: read Census,
  pub readonly is_missing: [Bool],
  pub readonly placements: List<Placement?>,
  looked_at: Size = 0,            // how many pieces, in order of their ids
  parents_unplaced: List<Size>,   // by piece
  children: List<List<PieceId>>,  // those that wait for each piece to be placed
  queue: StartQueue,
}
  claim @is_missing.size == @lineage.pieces.size
    and @placements.size == @is_missing.size
    and @parents_unplaced.size == @is_missing.size
    and @children.size == @is_missing.size
    and @looked_at <= @is_missing.size
  claim every id, is_missing in @is_missing {
    if is_missing { @census.progress.is_durable.get(id) == false }
  }

  // A missing piece that has been looked at waits for each of its unplaced parents.
  claim every id in 0..@looked_at {
    if @is_missing[id] {
      @parents_unplaced[id] == count_unplaced(@lineage.pieces[id].parents, @is_missing, @placements)
    }
  }

  claim every parent, children in @children {
    every id: PieceId {
      is_waiting =
        id < @looked_at and @is_missing[id] and is_unplaced(parent, @is_missing, @placements)
      children.count_of(id)
        == if is_waiting { @lineage.pieces[id].parents.count_of(parent) } else { 0 }
    }
  }

  // When it has none left, it's in the queue, and held back until they're ready.
  claim every id: PieceId {
    is_queued =
      id < @looked_at and is_unplaced(id, @is_missing, @placements) and @parents_unplaced[id] == 0
    @queue.count_of(id) == if is_queued { 1 } else { 0 }
  }

  claim every id, piece in @lineage.pieces {
    every parent in piece.parents {
      if @is_missing[parent] and @placements[parent] is some(place) {
        @queue.holds_back(id, place.ready_at)
      }
    }
  }

  // Then it's placed.
  claim every id, placement in @placements {
    if @is_missing[id] and placement is not none {
      id < @looked_at and is_well_placed(id, @lineage, @census, @is_missing, @placements)
    }
  }

spec fn is_unplaced(id: Int, is_missing: [Bool], placements: [Placement?]) -> Bool {
  0 <= id < min(is_missing.size, placements.size) and is_missing[id] and placements[id] is none
}

spec fn count_unplaced(ids: [PieceId], is_missing: [Bool], placements: [Placement?]) -> Int {
  ids.count(id => is_unplaced(id, is_missing, placements))
}

// The piece is placed on a member, and is built only after those of its parents that are missing.
pub spec fn is_well_placed(
  id: Int,
  lineage: Lineage,
  census: Census,
  is_missing: [Bool],
  placements: [Placement?],
) -> Bool {
  0 <= id < lineage.pieces.size
    and is_missing.size == lineage.pieces.size
    and placements.size == lineage.pieces.size
    and placements[id] is some(place)
    and place.member < census.members.size
    and every parent in lineage.pieces[id].parents {
      if is_missing[parent] {
        placements[parent] is some(earlier)
          and earlier.ready_at + Duration.from_seconds(lineage.pieces[id].seconds) <= place.ready_at
      }
    }
}

// No missing piece is in the vault, or has a placement among the survivors.
pub spec fn is_truly_missing(census: Census, is_missing: [Bool], survivors: [Placement?]) -> Bool {
  survivors.size == is_missing.size and every id, placement in survivors {
    if is_missing[id] {
      placement is none and census.progress.is_durable.get(id) == false
    }
  }
}

// The vault has the piece, and the worker that it's placed on is still computing it.
pub fn is_sooner_from_vault(census: Census, id: PieceId, placement: Placement?) -> Bool {
  census.progress.is_durable[id] and placement is some(place) and place.ready_at > census.taken_at
}

pub fn Frontier.new(
  lineage: Lineage,
  census: Census,
  is_missing: [Bool],
  take survivors: List<Placement?>,
) -> Frontier {
  proved require is_missing.size == lineage.pieces.size,
    is_truly_missing(census, is_missing, survivors)

  Frontier {
    lineage,
    census,
    is_missing,
    placements: survivors,
    parents_unplaced: List.filled(is_missing.size, 0),
    children: List.filled(is_missing.size, []),
    queue: StartQueue.new(census.taken_at),
  }
}

pub fn Frontier.now(self) -> Duration { @queue.now }

pub fn Frontier.into_placements(take self) -> List<Placement?> { take @placements }

// Returns the earliest piece that can start now. Looking no further keeps the queue small.
pub fn Frontier.first_startable(edit self) -> PieceId? {
  claim result == @queue.first()
  claim result is not none or @looked_at == @is_missing.size

  while @queue.first() is none and @looked_at < @is_missing.size { @look_at_next() }
  @queue.first()
}

// Moves on to this time, or to when a piece can start if that's later, and returns the earliest one
// that can. It returns none only once every missing piece has been placed.
pub fn Frontier.first_from(edit self, time: Duration) -> PieceId? {
  claim if result is none {
    every id, is_missing in @is_missing {
      if is_missing {
        is_well_placed(id, @lineage, @census, @is_missing, @placements)
      }
    }
  }

  @queue.advance_to(time)
  if @first_startable() is none { @queue.skip_wait() }
  proof if @queue.first() is none { nothing_is_left(self, @looked_at) }
  @queue.first()
}

// If the queue is empty, no piece is waiting, since the earliest that did would have no parent to
// wait for.
proof fn nothing_is_left(frontier: Frontier, count: Size) {
  require count <= frontier.looked_at, every id: PieceId { frontier.queue.count_of(id) == 0 }
  claim every id in 0..count {
    not is_unplaced(id, frontier.is_missing, frontier.placements)
  }

  decreases count

  if count > 0 { nothing_is_left(frontier, count - 1) }
}

fn Frontier.look_at_next(edit self) {
  proved require @looked_at < @is_missing.size

  id = @looked_at
  @looked_at += 1
  if not @is_missing[id] { return }

  lineage = @lineage
  parents = lineage.pieces[id].parents
  var unplaced: Size = 0
  for at, parent in parents {
    invariant unplaced == count_unplaced(parents[..at], @is_missing, @placements)
    invariant @children.size == @is_missing.size
    invariant every other, children in @children {
      every child: PieceId {
        is_added = child == id and is_unplaced(other, @is_missing, @placements)
        added = if is_added { parents[..at].count_of(other) } else { 0 }
        children.count_of(child) == (old @children)[other].count_of(child) + added
      }
    }

    if not @is_missing[parent] or @placements[parent] is not none { continue }
    unplaced += 1
    @children[parent].push(id)
  }

  @parents_unplaced[id] = unplaced
  if unplaced == 0 {
    @queue.add(id, startable_at(id, @lineage, @census, @placements))
  }
}

// Returns when the last of the piece's parents will be ready.
fn startable_at(
  id: PieceId,
  lineage: Lineage,
  census: Census,
  placements: [Placement?],
) -> Duration {
  claim every parent in lineage.pieces[id].parents {
    if census.progress.is_durable.get(parent) == false and placements[parent] is some(place) {
      place.ready_at <= result
    }
  }

  var latest = census.taken_at
  for parent in lineage.pieces[id].parents {
    placement = placements[parent] else continue
    if is_sooner_from_vault(census, parent, placement) { continue }
    latest = max(latest, placement.ready_at)
  }

  latest
}

// Gives the first piece to a member that's free from this time, and returns when it'll be ready.
pub fn Frontier.place_first(edit self, member: Size, free_at: Duration) -> Duration {
  proved require member < @census.members.size

  id = @queue.first() else panic("a piece can start")
  @queue.remove_first()
  ready_at = max(@queue.now, free_at) + @lineage.time_to_compute(id)
  @placements[id] = Placement { member, ready_at }
  children = replace(edit @children[id], [])
  proof placing_counts_down(@lineage, @is_missing, old @placements, @placements, id)
  spec before = @queue
  for at, child in children {
    invariant @parents_unplaced.size == @is_missing.size
    invariant every other, count in @parents_unplaced {
      count == (old @parents_unplaced)[other] - children[..at].count_of(other)
    }

    invariant every other: PieceId {
      is_added = @parents_unplaced.get(other) == 0 and (old @parents_unplaced)[other] > 0
      @queue.count_of(other) == before.count_of(other) + if is_added { 1 } else { 0 }
    }

    invariant every other, piece in @lineage.pieces {
      every parent in piece.parents {
        if @is_missing[parent] and @placements[parent] is some(place) {
          @queue.holds_back(other, place.ready_at)
        }
      }
    }

    @parents_unplaced[child] -= 1
    if @parents_unplaced[child] == 0 {
      @queue.add(child, startable_at(child, @lineage, @census, @placements))
    }
  }

  ready_at
}

// Placing a piece leaves each of its children with fewer parents to wait for.
proof fn placing_counts_down(
  lineage: Lineage,
  is_missing: [Bool],
  before: [Placement?],
  after: [Placement?],
  id: PieceId,
) {
  require every other: PieceId {
    is_unplaced(other, is_missing, before) == (other == id or is_unplaced(other, is_missing, after))
  }

  require not is_unplaced(id, is_missing, after)
  claim every piece in lineage.pieces {
    count_unplaced(piece.parents, is_missing, before)
      == count_unplaced(piece.parents, is_missing, after) + piece.parents.count_of(id)
  }
}
