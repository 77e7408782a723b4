// The worst recovery, in which every worker is lost at once. It's kept up to date as pieces are
// saved and evicted, since tracing the whole ancestry for every offer would take too long.
import ./lineage { Lineage, PieceId }

// A piece has to be built if it's in demand and isn't durable. Its demand counts each time that
// it's wanted, and each of its children that has to be built.
pub type WorstCase {
  pub readonly is_durable: List<Bool>,
  pub readonly seconds: Int = 0,  // of all the pieces that have to be built
  lineage: Frozen<Lineage>,
  demand: List<Size>,
}

pub fn WorstCase.new(lineage: Frozen<Lineage>) -> WorstCase {
  count = lineage.pieces.size
  WorstCase { is_durable: List.filled(count, false), lineage, demand: List.filled(count, 0) }
}

pub fn WorstCase.relies_on(self, id: PieceId) -> Bool { @demand[id] > 0 }

pub fn WorstCase.want(edit self, id: PieceId) {
  if not @relies_on(id) and not @is_durable[id] { @count_work(id, 1) }
  @demand[id] += 1
}

pub fn WorstCase.set_durable(edit self, id: PieceId, is_durable: Bool) {
  if @is_durable[id] == is_durable { return }
  @is_durable[id] = is_durable
  if @relies_on(id) {
    @count_work(id, if is_durable { -1 } else { 1 })
  }
}

fn WorstCase.must_build(self, id: PieceId) -> Bool { @relies_on(id) and not @is_durable[id] }

// Adds the piece to the work with a `sign` of 1, or takes it away with -1. So too for the ancestors
// that only it needs.
fn WorstCase.count_work(edit self, first: PieceId, sign: Int) {
  lineage = @lineage
  var changed: List<PieceId> = [first]
  while changed.pop() is some(id) {
    @seconds += sign * lineage.pieces[id].seconds
    for parent in lineage.pieces[id].parents {
      had_to_be_built = @must_build(parent)
      @demand[parent] += sign
      if @must_build(parent) != had_to_be_built { changed.push(parent) }
    }
  }
}
