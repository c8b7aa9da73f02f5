// Why a host never uses a counter twice: the counters that it last published are never lost, and
// they cover all that it has written.
part of cluster

spec fn is_covered(event: Event, owner: Host, latest: Counters) -> Bool {
  own = owner.memory.get(owner.id) else return false
  :wrote(counter) = event else return true
  counter <= latest.reserved and (not owner.is_active() or counter < own.reserved)
}

spec fn is_protected(world: World, owner: Host, latest: Publication) -> Bool {
  is_kept(world, owner.id, latest)
    and is_check_sound(world, owner)
    and (owner.confirmed_counters() is none or owner.confirmed_counters() == latest.counters)
}

spec fn is_safe(world: World, latest: [Publication], history: [Entry]) -> Bool {
  is_consistent(world)
    and latest.size == world.hosts.size
    and every id in 0..latest.size { is_protected(world, world.hosts[id], latest[id]) }
    and every entry in history {
      entry.host < latest.size
        and is_covered(entry.event, world.hosts[entry.host], latest[entry.host].counters)
    }
}

spec fn first_counters() -> Counters {
  Counters { saved: 0, reserved: 1, gap: protocol.Gap { booted: 0, next: 1 } }
}

// The setup counts as a publication that every peer confirmed.
spec fn setup(owner: Int, host_count: Int) -> Publication {
  Publication {
    counters: first_counters(),
    votes: range_list(0, host_count)
      .map(peer => if peer == owner { Vote.silent } else { Vote.confirmed }),
  }
}

spec fn setups(host_count: Int) -> List<Publication> {
  range_list(0, host_count).map(owner => setup(owner, host_count))
}

spec fn latest_after(latest: [Publication], was: Host, now: Host) -> List<Publication> {
  if finished_round(was, now) is some(publication) and was.id < latest.size {
    latest.with_item_at(was.id, publication)
  } else {
    latest
  }
}

spec fn history_after(history: [Entry], step: Step) -> List<Entry> {
  if step.output.event is some(event) {
    history + [Entry { host: step.id, event }]
  } else {
    history
  }
}

// A keeper's answer tells the host what it last published, and it reserves a higher counter.
proof fn boot_reserves_afresh(before: World, step: Step, after: World, latest: Publication) {
  require is_consistent(before), leads_to(before, step, after), is_kept(before, step.id, latest)
  require safe_keeps(step.input, step.id, latest.counters)
  claim if after.hosts[step.id].is_active() and not before.hosts[step.id].is_active() {
    after.hosts[step.id].memory[step.id].reserved > latest.counters.reserved
  }

  claim if not before.hosts[step.id].has_memory() and after.hosts[step.id].has_memory() {
    before.hosts[step.id].grounds(step.input).covers(latest.counters)
  }

  if step.input is :power_up(_, _, _) { return }
  if before.hosts[step.id].phase is :rebuilding(_) and after.hosts[step.id].has_memory() {
    if step.output.event is some(:accepted(:peers(survey)) | :refused(:peers(survey))) {
      a_keeper_answers(latest.votes, step.id, survey.answers)
    }
  }
}

proof fn stays_safe(
  before: World,
  step: Step,
  after: World,
  latest: [Publication],
  history: [Entry],
) {
  require is_safe(before, latest, history), leads_to(before, step, after)
  require is_timely(step.input, before.hosts, latest, history)

  spec next = latest_after(latest, before.hosts[step.id], after.hosts[step.id])
  claim is_safe(after, next, history_after(history, step))
  claim if step.output.event is some(event) {
    every entry in history {
      entry.host != step.id or entry.event is not :wrote(_) or may_follow(entry.event, event)
    }
  }

  stays_consistent(before, step, after)
  published_is_kept(before, step, after)
  prove every id in 0..latest.size { is_protected(after, after.hosts[id], next[id]) } by {
    stays_kept(before, step, after, id, latest[id])
    check_stays_sound(before, step, after, id)
  }

  boot_reserves_afresh(before, step, after, latest[step.id])

  // The host that takes the step is a keeper of its own counters.
  stays_kept(before, step, after, step.id, latest[step.id])
}
