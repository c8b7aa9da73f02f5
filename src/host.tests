import random
import sim

// These tests play the four peers of host 0, whose quorum is three. Two answers give it a verdict.
const first_gap = Gap { booted: 0, next: 1 }
const first_save = Counters { saved: 1, reserved: 2, gap: first_gap }

// Gives the host a reply to its current request.
fn Host.hear(edit self, peer: HostId, reply: Reply) -> Output {
  proved require @is_sound(), peer != @id, peer < @memory.size
  proved require if reply is :remembered(told) {
    told.counters().size == @memory.size and are_valid(told.counters())
  }

  @handle(:receive(Message { from: peer, to: @id, id: @request, body: :reply(reply) }))
}

fn Host.reply_to(edit self, peer: HostId, request: Request) -> Reply? {
  proved require @is_sound(), peer != @id, peer < @memory.size
  proved require if request is :hold(counters) { is_valid(counters) }

  id = RequestId { boot: 7, serial: 7 }
  output = @handle(:receive(Message { from: peer, to: @id, id, body: :request(request) }))
  message = try output.messages.first()
  expect output.messages.size == 1 and message.to == peer and message.id == id
  :reply(reply) = message.body else panic("a request was answered by a request")
  reply
}

fn host_in_second_round() -> Host {
  var host = Host(0, 5)
  expect host.handle(:save).event == :wrote(1)
  for peer in 1..=2 { expect host.hear(peer, :held(first_save, 0)) == Output {} }
  output = host.hear(3, :held(first_save, 0))
  expect output.event is none and output.messages.map(message => message.to) == [1, 2, 3]
  host
}

test "a save is confirmed once its holders have all confirmed" {
  var host = host_in_second_round()
  for peer in [1, 1, 2, 4] { expect host.hear(peer, :still_held(0)) == Output {} }
  expect host.hear(3, :still_held(0)).event is some(:published(counters, _))
    and counters == first_save
  expect host.handle(:save).event == :wrote(2)
}

test "repeated replies and rebuilding peers don't make a quorum of holders" {
  var host = Host(0, 5)
  _ = host.handle(:save)
  for peer in [1, 1, 2, 2] { _ = host.hear(peer, :held(first_save, 0)) }
  _ = host.hear(3, :rebuilding)
  expect host.phase is :holding(_)
}

test "a save starts over if a holder has restarted, even if it has the counter again" {
  var host = host_in_second_round()
  output = host.hear(1, each(Reply.not_held, Reply.rebuilding, Reply.still_held(1)))
  expect output.event is none and output.messages.size == 4
  expect host.phase is :holding(attempt) and attempt.votes.all(vote => vote is :silent)
}

test "a confirmation from an earlier attempt doesn't count" {
  var host = host_in_second_round()
  id = host.request
  _ = host.handle(:timeout)
  for peer in 1..=3 { _ = host.hear(peer, :held(first_save, 0)) }
  for peer in 1..=3 {
    late = Message { from: peer, to: 0, id, body: :reply(:still_held(0)) }
    expect host.handle(:receive(late)) == Output {}
  }
}

test "a second save can't start until the first is confirmed" {
  var host = host_in_second_round()
  expect host.handle(:save) == Output {}
}

test "a peer holds a counter, and a late message doesn't lower it" {
  var host = Host(0, 5)
  newer = Counters { saved: 2, reserved: 3, gap: first_gap }
  expect host.reply_to(1, :check(newer)) == :not_held
  expect host.reply_to(1, :hold(newer)) == :held(newer, 0)
  _ = host.reply_to(1, :hold(first_save))
  expect host.reply_to(1, :check(newer)) == :still_held(0)
  expect host.reply_to(2, :recall) is some(:remembered(told)) and told.get(1) == newer
}

fn restarted_host(disk: Int) -> Host {
  var host = Host(0, 5)
  expect host.handle(:restart(1, disk)).messages.map(message => message.to) == [1, 2, 3, 4]
  host
}

// The reply of a peer that remembers this save for every host.
fn remembering(saved: Int) -> Reply {
  memory = List.filled(5, Counters { saved, reserved: saved + 1, gap: first_gap })
  :remembered(Snapshot(Frozen.of(memory)))
}

test "one answer above the disk refuses the boot, and the host still serves its peers" {
  var host = restarted_host(4)
  newest = each(1..=2)
  for peer in 1..=2 {
    _ = host.hear(peer, remembering(if peer == newest { 5 } else { 4 }))
  }

  expect host.phase is :refused and host.handle(:save) == Output {}
  expect host.reply_to(4, :recall) == remembering(5)
}

test "a verdict has each peer's first counter for this host, and follows from them" {
  var host = restarted_host(1), verdict: Event? = none
  sent = [each(0..=2), each(0..=2)]
  _ = host.hear(4, :rebuilding)
  for at, saved in sent {
    var memory = List.filled(5, Counters { saved: 7, reserved: 8, gap: first_gap })
    memory[0].saved = saved
    verdict = host.hear(at + 1, :remembered(Snapshot(Frozen.of(memory)))).event
    for late in [remembering(9), :rebuilding] { expect host.hear(at + 1, late).event is none }
  }

  answers: List<Answer> = [
    :silent,
    :remembers(sent[0], first_gap),
    :remembers(sent[1], first_gap),
    :silent,
    :rebuilding,
  ]
  evidence = Evidence.peers(Survey { disk: 1, answers, gap: first_gap })
  expect verdict == if sent.has(2) { Event.refused(evidence) } else { Event.accepted(evidence) }
}

test "a fresh disk boots only after a new counter is reserved, and then its gap is held" {
  disk = each(4, 5)  // The last confirmed save, or one that was cut short.
  var host = restarted_host(disk)
  expect host.hear(1, remembering(4)) == Output {}
  expect host.hear(2, remembering(4)).event is some(:accepted(_))

  for gap in [first_gap, Gap { booted: disk, next: 6 }] {
    expect host.handle(:save) == Output {}
    for peer in 1..=3 {
      _ = host.hear(peer, :held(Counters { saved: disk, reserved: 6, gap }, 0))
    }

    for peer in 1..=3 { _ = host.hear(peer, :still_held(0)) }
  }

  expect host.handle(:save).event == :wrote(6)
}

test "too few answers leave the boot blocked, however often it times out" {
  var host = restarted_host(0)
  for _ in 0..10 {
    expect host.hear(1, remembering(0)) == Output {}
    for peer in 2..=4 { expect host.hear(peer, :rebuilding) == Output {} }
    expect host.handle(:timeout).event is none and host.phase is :rebuilding(_)
  }
}

test "answers to an earlier boot don't count" {
  var host = restarted_host(0)
  id = host.request
  _ = host.handle(:restart(2, 0))
  for peer in 1..=4 {
    late = Message { from: peer, to: 0, id, body: :reply(remembering(0)) }
    expect host.handle(:receive(late)) == Output {}
  }
}

test "a rebuilding host gives no evidence, and a stopped one says nothing" {
  request = each(Request.recall, Request.hold(first_save), Request.check(first_save))
  var host = restarted_host(1)
  _ = host.hear(1, remembering(1))
  expect host.reply_to(3, request) == :rebuilding
  _ = host.handle(:stop)
  expect host.reply_to(3, request) is none
}

test "a waiting answer is small, however many hosts there are, and stays as it was" (seed: u32) {
  var rng = random.new(seed)
  (size, share_of_recalls) = (rng.between(2, 300), rng.float())
  var host = Host(0, size), answers = List<(Reply?, List<Counters>)>(), bytes = 0
  var expected = List.filled(size, host.own())
  for saved in 1..=2 * size {
    peer = rng.between(1, size - 1)
    counters = Counters { saved, reserved: saved + 1, gap: first_gap }
    request = if rng.chance(share_of_recalls) { Request.recall } else { Request.hold(counters) }
    var reply: Reply? = none
    bytes += sim.bytes_allocated(() => { reply = host.reply_to(peer, request) })
    if request is :recall { answers.push((reply, expected)) } else { expected[peer] = counters }
  }

  expect bytes / (2 * size) <= 800  // For each request, that's as much as 25 hosts' counters.
  for (reply, then) in answers {
    some(:remembered(told)) = reply else panic("a recall got no answer")
    peer = rng.below(size)
    expect told.merged_with(List.filled(size, protocol.blank)) == then
      and told.get(peer) == then[peer]
  }
}
