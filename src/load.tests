import ./samples { order, south_parts }

const current = Job { piece: south_parts, done_at: 100s }

// The load while `order` waits for the current job, and would take 30 seconds to move.
fn LoadGauge.load_with_queue(self, now: Duration) -> Load { @load(now, current, order, _ => 30s) }

test "a worker is backed up for as long as another could start its waiting piece sooner" {
  var gauge = LoadGauge.new()
  gauge.note_start(10s)
  expect gauge.load_with_queue(10_999ms) == :busy
  expect gauge.load_with_queue(11s) == :backed_up(69s)
}

test "a worker isn't backed up until it has news that the round's schedule lacked" {
  var gauge = LoadGauge.new()
  gauge.note_start(10s)
  gauge.note_round(is_starting: false)
  expect gauge.load_with_queue(20s) == :busy

  gauge.note_piece()
  expect gauge.load_with_queue(20s) == :backed_up(69s)
}

test "a new round doesn't make a worker idle just after it has finished a job" {
  var gauge = LoadGauge.new()
  gauge.note_finish(10s)
  gauge.note_round(is_starting: false)
  expect gauge.load(10_999ms, none, none, _ => 0s) == :busy
  expect gauge.load(11s, none, none, _ => 0s) == :idle
}
