// Leaves workers time to work between roll calls on a slow or lossy network, however fast changes
// come. On a good one, it hardly delays a round.

pub type Pace {
  pub readonly next_call_at: Duration = 0s,
  pub readonly answer_time: Duration = 0s,  // how long a roll call is expected to take
  slowest_answer: Duration = 0s,            // to this roll call
  slowest_before: Duration = 0s,            // and to the previous one
}

pub fn Pace.new() -> Pace { Pace {} }

pub fn Pace.note_answer(edit self, wait: Duration) { @slowest_answer = max(@slowest_answer, wait) }

// A round gets twice as long as its answers took. One slow roll call doesn't count, since a short
// cut says nothing about the network.
pub fn Pace.note_census(edit self, now: Duration) {
  @answer_time = min(@slowest_answer, @slowest_before)
  @next_call_at = now + @answer_time * 2
  @slowest_before = replace(edit @slowest_answer, 0s)
}
