import ./protocol { WorkerId }
import ./samples { ann, bob, rows_of_size }

fn transfer(to: WorkerId, size: Size) -> Envelope {
  Envelope { from: :coordinator, to: :worker(to), round: 1, message: :piece(0, rows_of_size(size)) }
}

fn arrivals(conditions: Conditions) -> List<Duration?> {
  var network = Network.new(conditions, 0s)
  List.filled_by(1000, _ => network.arrival_time(0s, transfer(ann, 1)))
}

test "messages are lost at the given rate, and the rest arrive out of order" {
  times = arrivals(Conditions { loss_percent: 30 }).filter_map(time => time)
  expect 650 <= times.size <= 750
  expect times.all(time => 0s <= time <= 200ms) and not times.is_sorted()
  expect not arrivals(Conditions {}).has(none)
}

test "a seed repeats the network" {
  expect arrivals(Conditions { seed: 7 }) == arrivals(Conditions { seed: 7 })
  expect arrivals(Conditions { seed: 7 }) != arrivals(Conditions { seed: 8 })
}

test "a transfer takes time for each row, and is lost if a cut overlaps it" {
  cuts: List<Outage> = [Outage { machine: 1, start: 10, length: 5 }]
  var network = Network.new(Conditions { max_delay_ms: 0, cuts }, 1s)
  expect network.arrival_time(0s, transfer(ann, 9)) == 9s
  expect network.arrival_time(0s, transfer(ann, 20)) is none
  expect network.arrival_time(0s, transfer(bob, 20)) == 20s
  expect network.arrival_time(15s, transfer(ann, 1)) == 16s
}
