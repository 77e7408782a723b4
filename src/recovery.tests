import ./samples {
  chairs_project, inputs_and, north_parts, north_total, order, south_parts, south_total,
}

fn to_compute(survivors: [PieceId]) -> List<Int> {
  is_needed = trace_back(chairs_project().lineage, [order], inputs_and(survivors))
  List.filled_by(is_needed.size, id => id).filter(id => is_needed[id])
}

test "with only the inputs left, one revision's pieces are computed" {
  expect to_compute([]) == [north_total, south_total, north_parts, south_parts, order]
}

test "the trace stops at a piece that survived" {
  expect to_compute([north_parts, south_total]) == [south_parts, order]
  expect to_compute([order]) == []
}

test "an ancestor that two results share is paid for once" {
  lineage = chairs_project().lineage
  expect seconds_to_build(lineage, [order], inputs_and([])) == 270
  expect seconds_to_build(lineage, [order, north_parts], inputs_and([south_total])) == 170
}
