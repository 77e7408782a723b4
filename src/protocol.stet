// What the nodes say to each other.
//
// Work is done in rounds. The coordinator calls a new one after a worker appears or disappears, or
// a revision arrives. Each member stops taking on work when it's called, and reports what it holds.
// Then the coordinator sends all of them the same census. From that, each traces backward to the
// same missing pieces, and takes its share.
//
// Transfers carry on from one round to the next. A piece that arrives during a roll call is set
// aside until the census, so that one which was counted as missing can't turn up late.
import ./lineage { PieceId }
import ./tables { Rows }
import ./vault { SavedCopy }

pub const heartbeat_interval = 5s

// Machines are numbered from 1. One that restarts is a new worker, in its next life.
pub data WorkerId { machine: Size, life: Size }

pub type Address = coordinator | worker(WorkerId)

pub data Envelope { from: Address, to: Address, round: Size, message: Message }

pub type Message =
  | heartbeat(Heartbeat)          // from a worker to the coordinator
  | roll_call                     // asks a worker for its inventory
  | census(Frozen<Census>)        // starts a round's work
  | lease(Lease)                  // answers a heartbeat
  | fetch(List<PieceId>)          // asks for pieces, of a worker or of the vault
  | ready(PieceId)                // says that a piece was built ahead of schedule
  | piece(PieceId, Frozen<Rows>)  // answers a fetch, or passes on a piece that's just been built
  | offer(PieceId, SavedCopy)     // asks for a durable copy
  | offer_settled(PieceId)        // says that it was saved or declined

// It carries an inventory from a roll call until the census arrives. That's frozen to keep every
// message small.
pub data Heartbeat { sent_at: Duration, inventory: Frozen<Inventory>?, load: Load = :busy }

// A schedule leaves out the time that transfers take, so a round can drift away from it. If one
// member is idle while another is backed up, a new round shares out the work again.
pub type Load =
  | idle
  | busy                        // or about to be
  | backed_up(until: Duration)  // until then, another member could start one of its pieces sooner

pub data Inventory {
  worker: WorkerId,
  held: List<PieceId>,  // it may leave out originals, which are always read from the vault
  job: Job? = none,
  incoming: Map<PieceId, List<PieceId>> = Map(),  // what it's asking for, and for which pieces
}

// A piece that's being computed. Times count from the start of the run.
pub data Job { piece: PieceId, done_at: Duration }

pub data Census { taken_at: Duration, members: List<Inventory>, progress: Frozen<Progress> }

// What the coordinator has, in the vault or as delivered results, and the results that it's still
// waiting for.
pub data Progress { is_durable: List<Bool>, unfinished: List<PieceId> }

// A promise not to write the worker off before this time. A worker only starts a job under a lease,
// so one that's cut off stops before its work is given to others.
pub data Lease { until: Duration, is_durable: Frozen<List<Bool>> }
