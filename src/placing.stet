// Decides who builds each missing piece, and when. It plays the round forward in time, so that no
// member is left idle while a piece could start. Messages and transfers count as taking no time.
import ./frontier { Frontier, Placement, is_truly_missing, is_well_placed }
import ./lineage { Lineage, PieceId }
import ./protocol { Census }

// A machine is unsteady if it has crashed this many times more than some other member.
const unsteady_crashes = 3

type Planner {
  lineage: read Lineage,
  census: read Census,
  frontier: Frontier,
  free_at: List<Duration>,        // by member
  is_unsteady: List<Bool>,        // by member
  by_preference: List<Size>,      // the members, in the order in which they win ties
  preparers: Map<PieceId, Size>,  // the member that a piece's parents are on their way to
}
  claim @free_at.size == @frontier.census.members.size

// Returns the placements of the survivors, with one added for each missing piece.
pub fn place(
  lineage: Lineage,
  census: Census,
  take survivors: List<Placement?>,
  is_missing: [Bool],
) -> List<Placement?> {
  proved require is_missing.size == lineage.pieces.size,
    is_truly_missing(census, is_missing, survivors)

  // Every missing piece goes to a member, and is built after its parents.
  claim result.size == lineage.pieces.size
  claim every id in 0..is_missing.size {
    if is_missing[id] { is_well_placed(id, lineage, census, is_missing, result) }
  }

  preparers = preparers_in(census, is_missing)
  preparing = Set.of(preparers.values())
  by_preference = List
    .filled_by(census.members.size, at => Size(at))
    .sorted_by(at => (census.members[at].worker.life, preparing.has(at)))

  fewest_crashes = census.members[by_preference[0]].worker.life
  var planner = Planner {
    lineage,
    census,
    frontier: Frontier.new(lineage, census, is_missing, survivors),
    free_at: census.members.map(inventory => inventory.job?.done_at else census.taken_at),
    is_unsteady: census.members.map(
      member => member.worker.life - fewest_crashes >= unsteady_crashes
    ),
    by_preference,
    preparers,
  }

  planner.reserve_first_piece()
  while planner.next_piece() is some(id) { planner.assign_first(planner.best_member(id)) }
  (take planner.frontier).into_placements()
}

// A parent that's missing won't arrive, so asking for it doesn't count.
fn preparers_in(census: Census, is_missing: [Bool]) -> Map<PieceId, Size> {
  var preparers = Map<PieceId, Size>()
  for member, inventory in census.members {
    for parent, ids in inventory.incoming {
      if is_missing[parent] { continue }
      for id in ids { preparers[id] = member }
    }
  }

  preparers
}

// If the steady members are all busy with later revisions, the earliest piece waits for one of
// them. Otherwise unsteady ones could take it and lose it for as long as corrections keep coming.
fn Planner.reserve_first_piece(edit self) {
  if not @is_unsteady.has(true) { return }
  id = @frontier.first_startable() else return
  steady = List.filled_by(@free_at.size, at => Size(at)).filter(at => not @is_unsteady[at])
  are_diverted = steady.all(at => {
    @census.members[at].job is some(job)
      and @lineage.pieces[job.piece].first_revision > @lineage.pieces[id].first_revision
  })

  if not are_diverted { return }
  @assign_first(steady.min_by(at => @free_at[at]) else panic("some member has crashed least"))
}

// Moves on to when a member is free and a piece can start, and returns the earliest such piece.
fn Planner.next_piece(edit self) -> PieceId? {
  @frontier.first_from(@free_at.min() else panic("a census has at least one member"))
}

// Picks a free member. To save transfers, that's the one that's preparing the piece, or else has
// most of its parents. But a machine that keeps crashing can't keep a piece from one that's sound
// and idle.
fn Planner.best_member(self, id: PieceId) -> Size {
  now = @frontier.now()
  if @preparers.get(id) is some(member) and @free_at[member] <= now { return member }

  var parents_held = List.filled(@free_at.size, 0), most_held = 0
  first = @by_preference.first_where(at => @free_at[at] <= now) else panic("some member is free")
  for parent in @lineage.pieces[id].parents {
    holder = @frontier.placements[parent]?.member else continue
    if @free_at[holder] > now or @is_unsteady[holder] != @is_unsteady[first] { continue }
    parents_held[holder] += 1
    most_held = max(most_held, parents_held[holder])
  }

  if most_held == 0 { return first }
  @by_preference.first_where(at => parents_held[at] == most_held)
    else panic("some member holds most")
}

fn Planner.assign_first(edit self, member: Size) {
  @free_at[member] = @frontier.place_first(member, @free_at[member])
}
