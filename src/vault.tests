import ./samples { rows_of_size }

test "copies use the budget until they're evicted, and originals don't" {
  var vault = Vault.new(5)
  vault.add_original(0, rows_of_size(9))
  vault.save(1, SavedCopy { rows: rows_of_size(4), rebuild_seconds: 10 })
  vault.save(3, SavedCopy { rows: rows_of_size(0), rebuild_seconds: 10 })
  expect vault.free_rows() == 0
  expect [0, 1, 2, 3].map(id => vault.get(id) is not none) == [true, true, false, true]
  expect vault.get(0) == rows_of_size(9) and vault.get(1) == rows_of_size(4)

  vault.evict(1)
  expect vault.free_rows() == 4 and vault.get(1) is none
}
