// A host's memory at the moment that it answered. Many answers can be waiting at once, and a copy
// of the memory for each would fill a large cluster's network. So a host's answers share an earlier
// memory, and the changes that it has made since.
import ./protocol { Counters, HostId, Memory }

pub type Snapshot { base: Memory, changes: Frozen<Changes>, change_count: Size }

type Changes = nothing | after(Frozen<Changes>, owner: HostId, Counters)

// A base is shared until there's a change for every this many hosts. Each change then bears a fixed
// part of the next copy, and reading a snapshot takes little longer than reading its base.
const hosts_per_change = 24

pub spec fn Snapshot.counters(self) -> [Counters] {
  opaque

  range_list(0, @base.size).map(owner => @changes.latest_for(owner) else @base[owner])
}

spec fn Changes.latest_for(self, owner: Int) -> Counters? {
  :after(earlier, changed, counters) = self else return none
  if changed == owner { counters } else { earlier.latest_for(owner) }
}

pub fn Snapshot.new(memory: Memory) -> Snapshot {
  claim result.counters() == memory

  Snapshot { base: memory, changes: Frozen.of(Changes.nothing), change_count: 0 }
}

// Returns none once it's time to start from a new base.
pub fn Snapshot.changed(take self, owner: HostId, counters: Counters) -> Snapshot? {
  proved require owner < @counters().size
  claim if result is some(next) { next.counters() == @counters().with_item_at(owner, counters) }

  if @change_count >= @base.size / hosts_per_change { return none }
  changes = Frozen.of(Changes.after(@changes, owner, counters))
  Snapshot { base: @base, changes, change_count: @change_count + 1 }
}

pub fn Snapshot.get(self, owner: HostId) -> Counters {
  require owner < @base.size
  claim result == @counters()[owner]

  latest_change(@changes, owner) else @base[owner]
}

fn latest_change(changes: Changes, owner: HostId) -> Counters? {
  claim result == changes.latest_for(owner)
  claim terminates

  :after(earlier, changed, counters) = changes else return none
  if changed == owner { counters } else { latest_change(earlier, owner) }
}

pub fn Snapshot.merged_with(self, ours: [Counters]) -> List<Counters> {
  require ours.size == @base.size
  claim result.size == ours.size == @counters().size
  claim every owner, counters in result { counters == ours[owner].merged(@counters()[owner]) }

  var memory = protocol.merged_memory(ours, @base)
  merge_changes(@changes, ours, edit memory)
  memory
}

fn merge_changes(changes: Changes, ours: [Counters], edit memory: List<Counters>) {
  require memory.size == ours.size
  claim memory.size == ours.size
  claim every owner, counters in memory {
    counters
      == if changes.latest_for(owner) is some(theirs) {
        ours[owner].merged(theirs)
      } else {
        (old memory)[owner]
      }
  }

  claim terminates

  :after(earlier, owner, theirs) = changes else return
  merge_changes(earlier, ours, edit memory)
  memory[owner] = ours[owner].merged(theirs)
}
