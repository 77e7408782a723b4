// Decides who builds each missing piece, and when. It plays the round forward in time, so that no
// member is left idle while a piece could start. Messages and transfers count as taking no time.
import ./lineage { Lineage, PieceId }
import ./protocol { Census }

// A machine is unsteady if it has crashed this many times more than some other member.
const unsteady_crashes = 3

// For each piece that a member holds or is to build, which member that is and when it'll have it.
pub data Placement { member: Size, ready_at: Duration }

// A missing piece whose parents have all been placed, and when the last of them will be ready.
data Candidate { startable_at: Duration, piece: PieceId }

type Planner {
  lineage: read Lineage,
  census: read Census,
  is_missing: [Bool],
  placements: List<Placement?>,
  looked_at: Size = 0,            // how many pieces, in order of their ids
  free_at: List<Duration>,        // by member
  is_unsteady: List<Bool>,        // by member
  by_preference: List<Size>,      // the members, in the order in which they win ties
  parents_unplaced: List<Size>,   // by piece
  children: List<List<PieceId>>,  // those that wait for each piece to be placed
  preparers: Map<PieceId, Size>,  // the member that a piece's parents are on their way to
  upcoming: Heap<Candidate> = Heap(),
  startable: Heap<PieceId> = Heap(),
  now: Duration,
}

// The vault has the piece, and the worker that it's placed on is still computing it.
pub fn is_sooner_from_vault(census: Census, id: PieceId, placement: Placement?) -> Bool {
  census.progress.is_durable[id] and placement is some(place) and place.ready_at > census.taken_at
}

// Returns the placements of the survivors, with one added for each missing piece.
pub fn place(
  lineage: Lineage,
  census: Census,
  take survivors: List<Placement?>,
  is_missing: [Bool],
) -> List<Placement?> {
  preparers = preparers_in(census, is_missing)
  preparing = Set.of(preparers.values())
  by_preference = List
    .filled_by(census.members.size, at => Size(at))
    .sorted_by(at => (census.members[at].worker.life, preparing.has(at)))

  fewest_crashes = census.members[by_preference[0]].worker.life
  var planner = Planner {
    lineage,
    census,
    is_missing,
    placements: survivors,
    free_at: census.members.map(inventory => inventory.job?.done_at else census.taken_at),
    is_unsteady: census.members.map(
      member => member.worker.life - fewest_crashes >= unsteady_crashes
    ),
    by_preference,
    parents_unplaced: List.filled(is_missing.size, 0),
    children: List.filled(is_missing.size, []),
    preparers,
    now: census.taken_at,
  }

  planner.reserve_first_piece()
  while planner.next_piece() is some(id) { planner.assign(id, planner.best_member(id)) }
  take planner.placements
}

// A parent that's missing won't arrive, so asking for it doesn't count.
fn preparers_in(census: Census, is_missing: [Bool]) -> Map<PieceId, Size> {
  var preparers = Map<PieceId, Size>()
  for member, inventory in census.members {
    for parent, ids in inventory.incoming {
      if is_missing[parent] { continue }
      for id in ids { preparers[id] = member }
    }
  }

  preparers
}

// Looks at further pieces until one can start. Going no further keeps the heaps small.
fn Planner.find_startable(edit self) {
  while @startable.is_empty() and @looked_at < @is_missing.size {
    if @is_missing[@looked_at] { @add(@looked_at) }
    @looked_at += 1
  }
}

fn Planner.add(edit self, id: PieceId) {
  lineage = @lineage
  for parent in lineage.pieces[id].parents {
    if not @is_missing[parent] or @placements[parent] is not none { continue }
    @parents_unplaced[id] += 1
    @children[parent].push(id)
  }

  if @parents_unplaced[id] == 0 { @add_candidate(id) }
}

fn Planner.add_candidate(edit self, id: PieceId) {
  var startable_at = @now
  for parent in @lineage.pieces[id].parents {
    placement = @placements[parent] else continue
    if is_sooner_from_vault(@census, parent, placement) { continue }
    startable_at = max(startable_at, placement.ready_at)
  }

  if startable_at == @now {
    @startable.push(id, is_earlier)
  } else {
    @upcoming.push(Candidate { startable_at, piece: id }, is_sooner)
  }
}

// If the steady members are all busy with later revisions, the earliest piece waits for one of
// them. Otherwise unsteady ones could take it and lose it for as long as corrections keep coming.
fn Planner.reserve_first_piece(edit self) {
  if not @is_unsteady.has(true) { return }
  @find_startable()
  id = @startable.peek() else return
  steady = List.filled_by(@free_at.size, at => Size(at)).filter(at => not @is_unsteady[at])
  are_diverted = steady.all(at => {
    @census.members[at].job is some(job)
      and @lineage.pieces[job.piece].first_revision > @lineage.pieces[id].first_revision
  })

  if not are_diverted { return }
  @startable.pop(is_earlier)
  @assign(id, steady.min_by(at => @free_at[at]) else panic("some member has crashed least"))
}

// Moves on to when a member is free and a piece can start, and returns the earliest such piece. So
// an earlier revision goes before a later one.
fn Planner.next_piece(edit self) -> PieceId? {
  @advance_to(@free_at.min() else panic("a census has at least one member"))
  @find_startable()
  if @startable.is_empty() { @advance_to((try @upcoming.peek()).startable_at) }
  @startable.pop(is_earlier)
}

fn Planner.advance_to(edit self, time: Duration) {
  @now = max(@now, time)
  while @upcoming.peek() is some(candidate) and candidate.startable_at <= @now {
    @startable.push(candidate.piece, is_earlier)
    @upcoming.pop(is_sooner)
  }
}

// Picks a free member. To save transfers, that's the one that's preparing the piece, or else has
// most of its parents. But a machine that keeps crashing can't keep a piece from one that's sound
// and idle.
fn Planner.best_member(self, id: PieceId) -> Size {
  if @preparers.get(id) is some(member) and @free_at[member] <= @now { return member }

  var parents_held = List.filled(@free_at.size, 0), most_held = 0
  first = @by_preference.first_where(at => @free_at[at] <= @now) else panic("some member is free")
  for parent in @lineage.pieces[id].parents {
    holder = @placements[parent]?.member else continue
    if @free_at[holder] > @now or @is_unsteady[holder] != @is_unsteady[first] { continue }
    parents_held[holder] += 1
    most_held = max(most_held, parents_held[holder])
  }

  if most_held == 0 { return first }
  @by_preference.first_where(at => parents_held[at] == most_held)
    else panic("some member holds most")
}

fn Planner.assign(edit self, id: PieceId, member: Size) {
  @free_at[member] = max(@now, @free_at[member]) + @lineage.time_to_compute(id)
  @placements[id] = Placement { member, ready_at: @free_at[member] }
  for child in replace(edit @children[id], []) {
    @parents_unplaced[child] -= 1
    if @parents_unplaced[child] == 0 { @add_candidate(child) }
  }
}

fn is_earlier(a: PieceId, b: PieceId) -> Bool { a < b }

fn is_sooner(a: Candidate, b: Candidate) -> Bool { a.startable_at < b.startable_at }
