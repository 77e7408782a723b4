// What happened in a run. Nodes only write it, and the report is made from it.
import ./lineage { PieceId }
import ./protocol { Address, Census, Envelope, WorkerId }

pub data Entry { at: Duration, event: Event }

pub type Event =
  | started(WorkerId, PieceId)
  | built(WorkerId, PieceId)
  | read_back(WorkerId, PieceId, round: Size)
  | published(revision: Size)
  | joined(WorkerId)
  | written_off(WorkerId)
  | round_began(round: Size, Frozen<Census>)
  | saved(PieceId, rows: Size)
  | declined(PieceId)
  | evicted(PieceId)
  | delivered(PieceId)
  | crashed(machine: Size)
  | restarted(machine: Size)
  | transfer_lost(PieceId, to: Address)

// All that a node does in answer to a message or a timer. `alarm` asks to be woken at that time.
pub data Outbox {
  envelopes: List<Envelope> = [],
  events: List<Event> = [],
  alarm: Duration? = none,
}
