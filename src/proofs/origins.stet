// Where a host's counters come from: it was told them, or chose them for its own machine. The
// argument in bounds.stet rests on this.
part of host

// A host only remembers and sends counters that it has heard of, or has chosen for itself.
pub spec fn invents_nothing(before: Host, input: Input, after: Host, output: Output) -> Bool {
  chooses_its_counters(before, input, after, output.event)
    and every owner in 0..after.memory.size {
      owner == after.id or only_listens(before, input, after, owner)
    }
    and every message in output.messages {
      if message.body is :request(:hold(counters)) {
        counters == counters_for(after.memory, after.id)
      }
    }
}

// The counters that an input tells a host to remember for some owner, or else blank ones.
pub spec fn news_of(input: Input, owner: Int) -> Counters {
  if input is :power_up(_, _, memory) { return counters_for(memory, owner) }
  :receive(message) = input else return protocol.blank
  match message.body {
    :request(:hold(counters)) if message.from == owner => counters
    :reply(:remembered(told)) => counters_for(told.counters(), owner)
    else => protocol.blank
  }
}

// The host has the saved counter and the gap that it had, or those that it has just been told.
pub spec fn only_listens(before: Host, input: Input, after: Host, owner: Int) -> Bool {
  (had, told) = (counters_for(before.memory, owner), news_of(input, owner))
  now = counters_for(after.memory, owner)
  (now.saved == had.saved and now.gap == had.gap)
    or (now.saved == told.saved and now.gap == told.gap)
}

// What a host judges its disk by, when this input is its last answer or its power-up.
pub spec fn Host.grounds(self, input: Input) -> Counters {
  if input is :power_up(_, _, _) { return news_of(input, @id) }
  counters_for(@memory, @id).merged(news_of(input, @id))
}

// A host's own counters only take a new value when it writes, accepts or has reserved.
pub spec fn chooses_its_counters(before: Host, input: Input, after: Host, event: Event?) -> Bool {
  (had, own) = (counters_for(before.memory, before.id), counters_for(after.memory, after.id))
  grounds = before.grounds(input)
  match event {
    some(:wrote(counter)) => own.saved == counter and own.gap == had.gap
    some(:accepted(evidence)) => not before.has_memory()
      and grounds.allows(evidence.disk())
      and own.saved == evidence.disk()
      and own.gap == grounds.gap
      and after.own_before_copy == grounds
    some(:refused(evidence)) => not before.has_memory()
      and after.phase is :refused
      and not grounds.allows(evidence.disk())
      and own == grounds
      and (not evidence.has_above(evidence.disk()) or evidence.disk() < own.saved)
    _ if has_just_reserved(before, after) => own.saved == had.saved and own.reserved == had.reserved
    _ if after.is_active() =>
      before.is_active() and own == had and after.own_before_copy == before.own_before_copy
    else => only_listens(before, input, after, after.id)
  }
}
