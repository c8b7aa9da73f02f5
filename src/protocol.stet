// What hosts remember about one another, and the messages that they exchange.

// A host's position in the cluster.
pub type HostId = Size

// Tells one start of a host from all its others. Hosts only compare these for equality, so a real
// one would draw its id at random, and needs no trusted storage for it.
pub type BootId = Int

// What is remembered about one host's machine.
pub data Counters {
  saved: Int,     // No copy with a lower counter may boot.
  reserved: Int,  // The counter that the next save will have.
}

// Each counter only ever rises, in whatever order the news arrives.
pub fn Counters.merged(self, other: Counters) -> Counters {
  Counters { saved: max(@saved, other.saved), reserved: max(@reserved, other.reserved) }
}

pub fn Counters.covers(self, other: Counters) -> Bool {
  @saved >= other.saved and @reserved >= other.reserved
}

// How many peers have to hold a host's counters: a majority of the other hosts.
pub fn quorum(host_count: Size) -> Int { (host_count - 1) / 2 + 1 }

// How many answers a restarting host needs. Counters are kept by their owner as well as by a
// quorum of its peers, so any half of the hosts includes one that keeps them.
pub fn answers_needed(host_count: Size) -> Int { host_count / 2 }

// A reply carries its request's id, so a late or replayed one can't answer a newer request.
pub data RequestId { boot: BootId, serial: Int }

pub type Request =
  | recall           // What do you remember, about everyone?
  | hold(Counters)   // Remember these for me.
  | check(Counters)  // Do you still hold them?

pub type Reply =
  | remembered(List<Counters>)
  | held(Counters, BootId)
  | still_held(BootId)
  | not_held
  | rebuilding  // This is no evidence. It only helps to explain a wait.

pub type Body = request(Request) | reply(Reply)
pub data Message { from: HostId, to: HostId, id: RequestId, body: Body }
