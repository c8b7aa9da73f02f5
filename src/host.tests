// These tests play the four peers of host 0, whose quorum is three.
const first_save = Counters { saved: 1, reserved: 2 }

// Gives the host a reply to its current request.
fn Host.hear(edit self, peer: HostId, reply: Reply) -> Output {
  @handle(:receive(Message { from: peer, to: @id, id: @request, body: :reply(reply) }))
}

fn Host.reply_to(edit self, peer: HostId, request: Request) -> Reply? {
  id = RequestId { boot: 7, serial: 7 }
  output = @handle(:receive(Message { from: peer, to: @id, id, body: :request(request) }))
  message = try output.messages.first()
  expect output.messages.size == 1 and message.to == peer and message.id == id
  :reply(reply) = message.body else panic("a request was answered by a request")
  reply
}

fn host_in_second_round() -> Host {
  var host = Host(0, 5)
  expect host.handle(:save).event == :wrote(1)
  for peer in 1..=2 { expect host.hear(peer, :held(first_save, 0)) == Output {} }
  output = host.hear(3, :held(first_save, 0))
  expect output.event is none and output.messages.map(message => message.to) == [1, 2, 3]
  host
}

test "a save is confirmed once its holders have all confirmed" {
  var host = host_in_second_round()
  for peer in [1, 1, 2, 4] { expect host.hear(peer, :still_held(0)) == Output {} }
  expect host.hear(3, :still_held(0)).event is some(:published(counters, _))
    and counters == first_save
  expect host.handle(:save).event == :wrote(2)
}

test "repeated replies and rebuilding peers don't make a quorum of holders" {
  var host = Host(0, 5)
  _ = host.handle(:save)
  for peer in [1, 1, 2, 2] { _ = host.hear(peer, :held(first_save, 0)) }
  _ = host.hear(3, :rebuilding)
  expect host.phase is :holding(_)
}

test "a save starts over if a holder has restarted, even if it has the counter again" {
  var host = host_in_second_round()
  output = host.hear(1, each(Reply.not_held, Reply.rebuilding, Reply.still_held(1)))
  expect output.event is none and output.messages.size == 4
  expect host.phase is :holding(attempt) and attempt.votes.all(vote => vote is :silent)
}

test "a confirmation from an earlier attempt doesn't count" {
  var host = host_in_second_round()
  id = host.request
  _ = host.handle(:timeout)
  for peer in 1..=3 { _ = host.hear(peer, :held(first_save, 0)) }
  for peer in 1..=3 {
    late = Message { from: peer, to: 0, id, body: :reply(:still_held(0)) }
    expect host.handle(:receive(late)) == Output {}
  }
}

test "a second save can't start until the first is confirmed" {
  var host = host_in_second_round()
  expect host.handle(:save) == Output {}
}

test "a peer holds a counter, and a late message doesn't lower it" {
  var host = Host(0, 5)
  newer = Counters { saved: 2, reserved: 3 }
  expect host.reply_to(1, :check(newer)) == :not_held
  expect host.reply_to(1, :hold(newer)) == :held(newer, 0)
  _ = host.reply_to(1, :hold(first_save))
  expect host.reply_to(1, :check(newer)) == :still_held(0)
  expect host.reply_to(2, :recall) is some(:remembered(memory)) and memory[1] == newer
}
