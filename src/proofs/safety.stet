// Why published counters are never lost.
//
// When a second round begins, a quorum of peers and the owner all hold the counters, unless one of
// them has restarted, and then the round can never finish. Call those hosts the keepers. A keeper
// that restarts later rebuilds from half of the hosts, which include another keeper. So from then
// on, each keeper that has a memory at all has the counters in it, and that includes the owner.
part of cluster

// Some counters, and the votes of the peers that held them.
spec data Publication { counters: Counters, votes: List<Vote> }

spec fn is_keeper(votes: [Vote], owner: Int, id: Int) -> Bool {
  id == owner or (0 <= id < votes.size and votes[id].is_holder())
}

// The host has finished rebuilding, or has had an answer from a keeper.
spec fn ought_to_know(member: Host, owner: Int, votes: [Vote]) -> Bool {
  :rebuilding(survey) = member.phase else return member.has_memory()
  any peer in 0..survey.answers.size {
    is_keeper(votes, owner, peer) and survey.answers[peer].is_evidence()
  }
}

spec fn host_keeps(member: Host, owner: Int, kept: Publication) -> Bool {
  not (is_keeper(kept.votes, owner, member.id) and ought_to_know(member, owner, kept.votes))
    or remembers(member.memory, owner, kept.counters)
}

// An answer from one keeper to another has the counters, unless it's too late to be counted.
spec fn message_keeps(hosts: [Host], message: Message, owner: Int, kept: Publication) -> Bool {
  :reply(:remembered(told)) = message.body else return true
  receiver = hosts.get(message.to) else return false
  not (is_keeper(kept.votes, owner, message.from) and is_keeper(kept.votes, owner, message.to))
    or receiver.phase is not :rebuilding(_)
    or receiver.request.boot != message.id.boot
    or remembers(told.counters(), owner, kept.counters)
}

spec fn is_kept(world: World, owner: Int, kept: Publication) -> Bool {
  host.has_quorum(kept.votes, owner, world.hosts.size)
    and every id in 0..world.hosts.size { host_keeps(world.hosts[id], owner, kept) }
    and every message in world.in_flight { message_keeps(world.hosts, message, owner, kept) }
}

// A quorum, its owner and the peers that answer a restart are more than all of the hosts.
proof fn a_keeper_answers(votes: [Vote], owner: Int, answers: [Answer]) {
  require host.has_quorum(votes, owner, answers.size)
  require answers.count(answer => answer.is_evidence()) >= answers.size / 2
  claim any peer in 0..answers.size {
    is_keeper(votes, owner, peer) and answers[peer].is_evidence()
  }
}

// If the input is a power-up, then the safe has these counters too.
spec fn safe_keeps(input: Input, owner: Int, counters: Counters) -> Bool {
  :power_up(_, _, memory) = input else return true
  remembers(memory, owner, counters)
}

proof fn stays_kept(before: World, step: Step, after: World, owner: Int, kept: Publication) {
  require is_consistent(before), leads_to(before, step, after), is_kept(before, owner, kept)
  require safe_keeps(step.input, owner, kept.counters)
  claim is_kept(after, owner, kept)

  if step.input is :power_up(_, _, _) { return }
  if before.hosts[step.id].phase is :rebuilding(_) and after.hosts[step.id].has_memory() {
    if step.output.event is some(:accepted(:peers(survey)) | :refused(:peers(survey))) {
      a_keeper_answers(kept.votes, owner, survey.answers)
    }
  }
}

// A holder hasn't restarted, or its confirmation is already on the way.
spec fn can_confirm(world: World, owner: Host, peer: Host) -> Bool {
  some(:holds(boot)) = owner.vote_of(peer.id) else return true
  is_in_boot(peer, boot) or world.in_flight.has(Message {
    from: peer.id,
    to: owner.id,
    id: owner.request,
    body: :reply(:still_held(boot)),
  })
}

spec fn can_finish(world: World, owner: Host) -> Bool {
  every peer in 0..world.hosts.size { can_confirm(world, owner, world.hosts[peer]) }
}

// The counters of a second round that can still finish are already safe.
spec fn is_check_sound(world: World, owner: Host) -> Bool {
  :checking(attempt) = owner.phase else return true
  counters = owner.memory.get(owner.id) else return false
  not can_finish(world, owner)
    or is_kept(world, owner.id, Publication { counters, votes: attempt.votes })
}

proof fn check_stays_sound(before: World, step: Step, after: World, owner: Int) {
  require is_consistent(before), is_consistent(after), leads_to(before, step, after)
  require 0 <= owner < before.hosts.size, is_check_sound(before, before.hosts[owner])
  require step.input is not :power_up(_, _, _) or before.hosts[owner].phase is not :checking(_)
  claim is_check_sound(after, after.hosts[owner])

  (was, now) = (before.hosts[owner], after.hosts[owner])
  if now.phase is :checking(attempt) and can_finish(after, now) {
    kept = Publication { counters: now.own(), votes: attempt.votes }
    if was.phase is :checking(earlier) {
      prove every peer in 0..before.hosts.size { can_confirm(before, was, before.hosts[peer]) } by {
        prove can_confirm(after, now, after.hosts[peer])
      }

      already_kept = Publication { counters: was.own(), votes: earlier.votes }
      stays_kept(before, step, after, owner, already_kept)
    } else {
      // The round has only just begun, so no confirmation can be on the way.
      prove every peer in 0..after.hosts.size {
        if is_keeper(attempt.votes, owner, peer) {
          after.hosts[peer].has_memory()
            and remembers(after.hosts[peer].memory, owner, kept.counters)
        }
      }
    }
  }
}

// What a host has published in going from one state to the next, if it finished a second round.
spec fn finished_round(was: Host, now: Host) -> Publication? {
  :checking(attempt) = was.phase else return none
  if now.phase is not :running and not host.has_just_reserved(was, now) { return none }
  Publication { counters: try was.memory.get(was.id), votes: attempt.votes }
}

// A round that finishes was one that could finish.
proof fn published_is_kept(before: World, step: Step, after: World) {
  require is_consistent(before), leads_to(before, step, after)
  require is_check_sound(before, before.hosts[step.id])
  claim if finished_round(before.hosts[step.id], after.hosts[step.id]) is some(kept) {
    is_kept(after, step.id, kept)
  }

  if finished_round(before.hosts[step.id], after.hosts[step.id]) is some(kept) {
    prove can_finish(before, before.hosts[step.id])

    // So its counters were already safe before this step.
    stays_kept(before, step, after, step.id, kept)
  }
}
