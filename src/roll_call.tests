import ./samples { ann, bob }

const bob_reborn = WorkerId { machine: 2, life: 1 }

fn RollCall.hear(edit self, worker: WorkerId) {
  @add_answer(worker, Frozen.of(Inventory { worker, held: [] }))
}

fn RollCall.answerers(self) -> List<WorkerId> { @answers().map(inventory => inventory.worker) }

test "the steadiest members are called last, and the answers are in the order of the machines" {
  var roll_call = RollCall.new([ann, bob_reborn], _ => true)
  expect roll_call.call_next(0s) == [bob_reborn] and roll_call.call_next(1s) == []

  roll_call.hear(bob_reborn)
  expect not roll_call.is_over(each(Latecomers.all))
  expect roll_call.call_next(2s) == [ann] and roll_call.awaited_since(ann) == 2s

  roll_call.hear(ann)
  expect roll_call.is_over(:wait_for_them) and roll_call.answerers() == [ann, bob_reborn]
}

test "a latecomer holds up a roll call only while latecomers are waited for" {
  var roll_call = RollCall.new([ann, bob], worker => worker == ann)
  expect roll_call.call_next(0s) == [ann]

  roll_call.add_latecomer(bob)
  roll_call.hear(ann)
  expect not roll_call.is_over(:wait_for_them) and roll_call.is_over(:leave_them_out)
  expect roll_call.answerers() == [ann]
}

test "a member that's written off loses its answer, and a roll call with none goes on" {
  var roll_call = RollCall.new([ann, bob], _ => true)
  _ = roll_call.call_next(0s)
  roll_call.hear(ann)
  for worker in [ann, bob] { roll_call.write_off(worker) }
  expect not roll_call.is_over(each(Latecomers.all)) and roll_call.answerers() == []
}
