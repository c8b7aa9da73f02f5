// What hosts remember about one another, and the messages that they exchange.
import ./snapshot { Snapshot }

part proofs/counters

// A host's position in the cluster.
pub type HostId = Size

// Tells one start of a host from all its others. Hosts only compare these for equality, so a real
// one would draw its id at random, and needs no trusted storage for it.
pub type BootId = Int

// A boot abandons every counter between that of its copy and the next one that it has reserved.
// Each boot has a higher `next` than all before it.
pub data Gap { booted: Int, next: Int }

pub fn Gap.has(self, counter: Int) -> Bool { @booted < counter < @next }

// What is remembered about one host's machine.
pub data Counters {
  saved: Int,     // No copy with a lower counter may boot.
  reserved: Int,  // The counter that the next save will have.
  gap: Gap,       // That of the latest boot. An earlier gap is inside it, or below `saved`.
}

// What a host has for everyone when it restarts. This is only where merging starts.
pub const blank = Counters { saved: 0, reserved: 0, gap: Gap { booted: 0, next: 0 } }

pub fn Counters.allows(self, disk: Int) -> Bool { disk >= @saved and not @gap.has(disk) }

// News from a later boot wins even with a lower counter, since that boot abandoned the higher one.
fn Counters.is_behind(self, other: Counters) -> Bool {
  (@gap.next, @saved, @gap.booted) < (other.gap.next, other.saved, other.gap.booted)
}

// The result is the same in whatever order the news arrives.
pub fn Counters.merged(self, other: Counters) -> Counters {
  latest = if @is_behind(other) { other } else { self }
  Counters { ..latest, reserved: max(@reserved, other.reserved) }
}

pub fn Counters.covers(self, other: Counters) -> Bool {
  not @is_behind(other) and @reserved >= other.reserved
}

// The counters of each host. It's only copied if it changes while an answer or another host has it.
pub type Memory = Frozen<List<Counters>>

pub fn merged_memory(ours: [Counters], theirs: [Counters]) -> List<Counters> {
  require ours.size == theirs.size
  claim result.size == ours.size
  claim every owner, counters in result { counters == ours[owner].merged(theirs[owner]) }

  List.filled_by(ours.size, owner => ours[owner].merged(theirs[owner]))
}

// How many peers have to hold a host's counters: a majority of the other hosts.
pub fn quorum(host_count: Size) -> Int { (host_count - 1) / 2 + 1 }

// How many answers a restarting host needs. Counters are kept by their owner as well as by a
// quorum of its peers, so any half of the hosts includes one that keeps them.
pub fn answers_needed(host_count: Size) -> Int { host_count / 2 }

// A reply carries its request's id, so a late or replayed one can't answer a newer request.
pub data RequestId { boot: BootId, serial: Int }

pub type Request =
  | recall           // What do you remember, about everyone?
  | hold(Counters)   // Remember these for me.
  | check(Counters)  // Do you still hold them?

pub type Reply =
  | remembered(Snapshot)
  | held(Counters, BootId)
  | still_held(BootId)
  | not_held
  | rebuilding  // This is no evidence. It only helps to explain a wait.

pub type Body = request(Request) | reply(Reply)
pub data Message { from: HostId, to: HostId, id: RequestId, body: Body }
