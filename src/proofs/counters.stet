// The terms in which the other proofs speak of counters and memories.
part of protocol

pub spec fn counters_for(memory: [Counters], owner: Int) -> Counters {
  memory.get(owner) else blank
}

// The saved counter is that of the copy that last booted, or of one that was written since.
pub spec fn is_valid(counters: Counters) -> Bool {
  0 <= counters.gap.booted <= counters.saved
    and 0 <= counters.gap.next <= counters.reserved
    and not counters.gap.has(counters.saved)
}

pub spec fn are_valid(memory: [Counters]) -> Bool {
  every counters in memory { is_valid(counters) }
}

pub spec fn remembers(memory: [Counters], owner: Int, counters: Counters) -> Bool {
  0 <= owner < memory.size and memory[owner].covers(counters)
}

pub spec fn remembers_all(memory: [Counters], other: [Counters]) -> Bool {
  memory.size == other.size and every owner in 0..other.size { memory[owner].covers(other[owner]) }
}
