// Why the newest copy is never refused: a saved counter only enters a memory or a message from a
// copy that its owner wrote or accepted, so none is ever above the newest of those.
part of cluster

spec fn is_message_within(message: Message, owner: Int, ceiling: Int) -> Bool {
  match message.body {
    :request(:hold(counters)) => message.from != owner or counters.saved <= ceiling
    :reply(:remembered(memory)) => host.saved_for(memory, owner) <= ceiling
    else => true
  }
}

spec fn is_within(world: World, owner: Int, ceiling: Int) -> Bool {
  every member in world.hosts { host.saved_for(member.memory, owner) <= ceiling }
    and every message in world.in_flight { is_message_within(message, owner, ceiling) }
}

spec fn has_only_real_counters(world: World, history: [Entry]) -> Bool {
  every owner in 0..world.hosts.size { is_within(world, owner, newest_counter(history, owner)) }
}

proof fn counters_stay_real(before: World, step: Step, after: World, history: [Entry]) {
  require is_consistent(before), leads_to(before, step, after)
  require host.invents_nothing(before.hosts[step.id], step.input, after.hosts[step.id], step.output)
  require has_only_real_counters(before, history)
  claim has_only_real_counters(after, history_after(history, step))
  claim if step.output.event is some(:refused(survey)) {
    survey.disk < newest_counter(history, step.id)
  }
}
