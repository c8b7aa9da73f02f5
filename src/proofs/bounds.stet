// Why the current copy boots, and no other from before its boot: a saved counter and its gap only
// enter a memory or a message from their owner, so all of them stay within what it has done.
//
// A boot's gap ends above every other in the cluster, since that counter was reserved first. From
// then until the host restarts, nothing is ahead of its own counters. After a restart it hears of
// what it last published, or of something ahead of that, which allows no more copies.
part of cluster

// What is known of one owner, which limits the counters that anyone can have for it.
spec data Bounds {
  newest: Int,
  current: Int?,
  published: Counters,  // Those of its last boot or confirmed save.
  reserved: Int,        // The highest counter that a quorum has reserved for it.
  leading: Counters?,   // Its own, once they have the gap of this boot.
}

spec fn last_published(history: [Entry], owner: Int) -> Counters {
  entry = history.last() else return first_counters()
  if entry.host == owner and entry.event is :published(counters, _) { return counters }
  last_published(history[..history.size - 1], owner)
}

spec fn bounds_of(owner: Host, latest: Publication, history: [Entry]) -> Bounds {
  leads = owner.is_active() and owner.purpose() != :reserve
  Bounds {
    newest: newest_counter(history, owner.id),
    current: current_copy(history, owner.id),
    published: last_published(history, owner.id),
    reserved: latest.counters.reserved,
    leading: if leads { counters_for(owner.memory, owner.id) } else { none },
  }
}

// For valid counters, this is the same as `allows`, without regard to where the gap begins.
spec fn admits(counters: Counters, disk: Int) -> Bool {
  disk == counters.saved or disk >= max(counters.saved, counters.gap.next)
}

spec fn fits(counters: Counters, bounds: Bounds) -> Bool {
  (next, published) = (counters.gap.next, bounds.published)
  if counters.saved > bounds.newest or next > bounds.reserved { return false }
  if bounds.leading is some(own) and next >= own.gap.next {
    if next > own.gap.next or not admits(counters, own.saved) { return false }
  }

  if next < published.gap.next { return true }
  if bounds.current is some(current) and not admits(counters, current) { return false }
  admits(published, counters.saved)
    or (next == published.gap.next and counters.saved < published.saved)
}

spec fn message_fits(message: Message, owner: Int, bounds: Bounds) -> Bool {
  match message.body {
    :request(:hold(counters)) => message.from != owner or fits(counters, bounds)
    :reply(:remembered(told)) => fits(counters_for(told.counters(), owner), bounds)
    else => true
  }
}

spec fn is_within(world: World, owner: Int, bounds: Bounds) -> Bool {
  every member in world.hosts { fits(counters_for(member.memory, owner), bounds) }
    and every message in world.in_flight { message_fits(message, owner, bounds) }
}

spec fn is_on_course(owner: Host, latest: Counters, bounds: Bounds) -> Bool {
  own = counters_for(owner.memory, owner.id)
  bounds.published.gap.next >= 1
    and bounds.published.gap.next <= bounds.reserved
    and latest.covers(bounds.published)
    and (owner.confirmed_counters() is none or owner.confirmed_counters() == bounds.published)
    and (owner.purpose() != :reserve
      or (own.reserved > bounds.reserved
        and owner.own_before_copy.covers(latest)
        and fits(owner.own_before_copy, bounds)))
    and (not owner.is_active() or bounds.current is none or bounds.current == own.saved)
}

spec fn is_owner_bounded(world: World, owner: Host, latest: Publication, history: [Entry]) -> Bool {
  bounds = bounds_of(owner, latest, history)
  is_on_course(owner, latest.counters, bounds) and is_within(world, owner.id, bounds)
}

// What a host published last allows no copy that it ruled out before.
spec fn is_upheld(event: Event, published: Counters) -> Bool {
  :published(counters, _) = event else return true
  counters.saved >= 0
    and counters.gap.next <= published.gap.next
    and admits(counters, published.saved)
}

spec fn is_bounded(world: World, latest: [Publication], history: [Entry]) -> Bool {
  latest.size == world.hosts.size
    and every id in 0..latest.size {
      is_owner_bounded(world, world.hosts[id], latest[id], history)
    }
    and every entry in history { is_upheld(entry.event, last_published(history, entry.host)) }
}

// Whatever a step puts in a memory or a message was there before, or is its owner's new counters.
proof fn stays_within(before: World, step: Step, after: World, owner: Int, bounds: Bounds) {
  require is_consistent(before), leads_to(before, step, after), 0 <= owner < before.hosts.size
  require host.invents_nothing(before.hosts[step.id], step.input, after.hosts[step.id], step.output)
  require is_within(before, owner, bounds), fits(protocol.blank, bounds)
  require step.input is not :power_up(_, _, _) or fits(host.news_of(step.input, owner), bounds)
  require owner != step.id or fits(counters_for(after.hosts[owner].memory, owner), bounds)
  claim is_within(after, owner, bounds)
}

// The owner's own step keeps all counters that fitted, and its new ones fit too.
proof fn owner_stays_bounded(
  before: World,
  step: Step,
  after: World,
  latest: Publication,
  history: [Entry],
) {
  require is_consistent(before), leads_to(before, step, after)

  spec was = before.hosts[step.id]
  spec now = after.hosts[step.id]

  require host.invents_nothing(was, step.input, now, step.output)
  require is_protected(before, was, latest), is_owner_bounded(before, was, latest, history)
  require safe_keeps(step.input, step.id, latest.counters)
  require step.input is not :power_up(_, _, _)
    or fits(host.news_of(step.input, step.id), bounds_of(was, latest, history))

  spec next = finished_round(was, now) else latest
  claim is_owner_bounded(after, now, next, history_after(history, step))
  claim if step.output.event is some(:refused(evidence)) {
    current_copy(history, step.id) != evidence.disk()
      and (not evidence.has_above(evidence.disk())
        or evidence.disk() < newest_counter(history, step.id))
  }

  claim if step.output.event is some(:published(counters, _)) {
    published = last_published(history, step.id)
    counters.saved >= 0
      and counters.gap.next >= published.gap.next
      and admits(published, counters.saved)
  }

  (earlier, bounds) =
    (bounds_of(was, latest, history), bounds_of(now, next, history_after(history, step)))
  boot_reserves_afresh(before, step, after, latest)
  prove host_keeps(was, step.id, latest)
  prove fits(counters_for(was.memory, step.id), earlier)
  prove fits(host.news_of(step.input, step.id), earlier)
  prove is_on_course(now, next.counters, bounds)
  prove every counters: Counters { not fits(counters, earlier) or fits(counters, bounds) }
  prove is_within(before, step.id, bounds)
  stays_within(before, step, after, step.id, bounds)
}

proof fn stays_bounded(
  before: World,
  step: Step,
  after: World,
  latest: [Publication],
  history: [Entry],
) {
  require is_safe(before, latest, history), leads_to(before, step, after)
  require host.invents_nothing(before.hosts[step.id], step.input, after.hosts[step.id], step.output)
  require is_bounded(before, latest, history), is_timely(step.input, before.hosts, latest, history)

  spec next = latest_after(latest, before.hosts[step.id], after.hosts[step.id])
  claim is_bounded(after, next, history_after(history, step))
  claim if step.output.event is some(:refused(evidence)) {
    current_copy(history, step.id) != evidence.disk()
      and (not evidence.has_above(evidence.disk())
        or evidence.disk() < newest_counter(history, step.id))
  }

  claim if step.output.event is some(event) {
    every entry in history {
      entry.host != step.id or entry.event is not :published(_, _) or may_follow(entry.event, event)
    }
  }

  owner_stays_bounded(before, step, after, latest[step.id], history)
  prove every id in 0..latest.size {
    is_owner_bounded(after, after.hosts[id], next[id], history_after(history, step))
  } by {
    if id != step.id {
      bounds = bounds_of(before.hosts[id], latest[id], history)
      prove bounds_of(after.hosts[id], next[id], history_after(history, step)) == bounds
      stays_within(before, step, after, id, bounds)
    }
  }
}
