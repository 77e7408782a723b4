import random
import ./model
import ./plan
import ./samples {
  chairs_project, inputs_and, north_parts, north_total, order, south_parts, south_total,
}
import ./splitting

fn to_compute(survivors: [PieceId]) -> List<Int> {
  is_needed = trace_back(chairs_project().lineage, [order], inputs_and(survivors))
  List.filled_by(is_needed.size, id => id).filter(id => is_needed[id])
}

test "with only the inputs left, one revision's pieces are computed" {
  expect to_compute([]) == [north_total, south_total, north_parts, south_parts, order]
}

test "the trace stops at a piece that survived" {
  expect to_compute([north_parts, south_total]) == [south_parts, order]
  expect to_compute([order]) == []
}

test "the cost of a piece leaves out what's available" {
  lineage = chairs_project().lineage
  expect seconds_to_build(lineage, order, inputs_and([])) == 270
  expect seconds_to_build(lineage, order, inputs_and([south_total])) == 170
}

test "the cost of a piece is that of its trace, in which a shared ancestor is paid for once" {
  for seed in 0..100 {
    var rng = random.new(seed)
    lineage = splitting.split(plan.parse(model.make_tangled_plan(seed))).lineage
    is_available = lineage.pieces.map(piece => piece.parents.is_empty() or rng.chance(0.2))
    for id in 0..lineage.pieces.size {
      expect seconds_to_build(lineage, id, is_available)
        == samples.seconds_of(lineage, trace_back(lineage, [id], is_available))
    }
  }
}
