// What a host has to give the safe while a copy of its own is unconfirmed.
//
// `has_unconfirmed_copy` is the spec of the code's `unconfirmed_copy`, and `counters_for_safe` is
// that of `memory_for_safe`. They agree with the code because of `counts_in_order`.
part of host

// The host is saving a copy, or is reserving its next counter for one that no answer had.
pub spec fn Host.has_unconfirmed_copy(self) -> Bool {
  @purpose() == :save
    or (@purpose() == :reserve and @own_before_copy.saved != counters_for(@memory, @id).saved)
}

// What the host gives the safe for one owner.
pub spec fn Host.counters_for_safe(self, owner: Int) -> Counters {
  if owner == @id and @has_unconfirmed_copy() {
    @own_before_copy
  } else {
    counters_for(@memory, owner)
  }
}

// The counters of a running machine, apart from any save that is unconfirmed.
pub spec fn Host.confirmed_counters(self) -> Counters? {
  if @phase is :running { return counters_for(@memory, @id) }
  if @purpose() == :save { @own_before_copy } else { none }
}

pub spec fn confirms_only_by_publishing(before: Host, after: Host, event: Event?) -> Bool {
  after.confirmed_counters() is none
    or after.confirmed_counters() == before.confirmed_counters()
    or event is some(:published(_, _))
}

// A save's counter comes right after the last save or gap, and an accepted copy's is no lower than
// its answers.
pub spec fn Host.counts_in_order(self) -> Bool {
  own = counters_for(@memory, @id)
  if @confirmed_counters() is some(confirmed)
      and confirmed.reserved != max(confirmed.saved + 1, confirmed.gap.next) {
    return false
  }

  match @purpose() {
    some(:save) => is_valid(@own_before_copy)
      and own.gap == @own_before_copy.gap
      and own.saved == @own_before_copy.reserved
      and own.reserved == own.saved + 1
    some(:reserve) => is_valid(@own_before_copy)
      and own.gap == @own_before_copy.gap
      and own.saved >= @own_before_copy.saved
    else => true
  }
}
