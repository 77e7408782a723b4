// The simulated network, which delays, reorders and loses messages. A seed repeats it exactly.
import random
import ./digits { read_number }
import ./plan { Seconds }
import ./protocol { Address, Envelope, Message }

// At 100, nothing could ever finish.
pub type LossPercent = Int where 0 <= it <= 99

// A time when a machine is out of action. With no length, it lasts forever.
pub data Outage { machine: Size, start: Seconds, length: Seconds? = none }

Outage is Shown {
  fn text(self) -> Text {
    if @length is some(length) { "{@machine}@{@start}+{length}" } else { "{@machine}@{@start}" }
  }
}

pub Outage is FromText {
  misfit = "must be WORKER@START or WORKER@START+LENGTH, in whole seconds"

  fn read(text: Str) -> Outage? {
    (machine, times) = text.cut('@')
    (start, length) = (try times).cut('+')
    var outage = Outage { machine: try read_number(machine), start: try read_number(start) }
    if length is some(digits) { outage.length = try read_number(digits) }
    outage
  }
}

pub data Conditions {
  loss_percent: LossPercent = 0,
  max_delay_ms: u16 = 200,
  cuts: List<Outage> = [],  // when machines keep running, but can't be reached
  seed: Int = 1,
}

pub type Network { conditions: Conditions, time_per_row: Duration, rng: random.Rng }

pub fn Outage.begins_at(self) -> Duration { Duration.from_seconds(@start) }

pub fn Outage.ends_at(self) -> Duration? { @begins_at() + Duration.from_seconds(try @length) }

pub fn Network.new(conditions: Conditions, time_per_row: Duration) -> Network {
  Network { conditions, time_per_row, rng: random.new(conditions.seed) }
}

// Returns when a message that's sent now arrives, or none if it's lost.
pub fn Network.arrival_time(edit self, now: Duration, envelope: Envelope) -> Duration? {
  delay = Duration.from_ms(@rng.below(Int(@conditions.max_delay_ms) + 1))
  arrives_at = now + delay + @time_per_row * rows_in(envelope.message)
  if @rng.below(100) < @conditions.loss_percent { return none }
  if @is_cut(envelope.from, now, arrives_at) or @is_cut(envelope.to, now, arrives_at) {
    return none
  }

  arrives_at
}

// A cut loses any message that's on its way during it.
fn Network.is_cut(self, node: Address, sent_at: Duration, arrives_at: Duration) -> Bool {
  :worker(worker) = node else return false
  @conditions.cuts.any(cut => {
    is_over = cut.ends_at() is some(end) and end <= sent_at
    cut.machine == worker.machine and cut.begins_at() <= arrives_at and not is_over
  })
}

fn rows_in(message: Message) -> Size {
  match message {
    :piece(_, rows) => rows.value.size
    :offer(_, offered) => offered.rows.value.size
    :heartbeat(_)
      | :roll_call
      | :census(_)
      | :lease(_)
      | :fetch(_)
      | :ready(_)
      | :offer_settled(_) => 0
  }
}
