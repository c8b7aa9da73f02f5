// The rules that each host follows. A host takes one input at a time, and says what to send and
// what has happened. It has no network, disk or clock of its own.
//
// A host publishes new counters in two rounds. A quorum of peers holds them, and then the same
// peers confirm that they still do, without having restarted in between. So there was one moment
// when they all held them. With a single round, each could forget before the next had heard.
//
// A boot publishes twice: first to reserve its next counter, and then to abandon the newer copies
// below that. Boots are ranked by that counter. If one were ranked before its counter was safe, it
// could be cut short, and then outrank a later boot that had never heard of it.
//
// A host's own counters take in a copy as soon as it's written or accepted, before any peer has
// heard of it. If a shutdown put that in the safe and the copy were then lost, no disk could boot.
// So the host also keeps `own_before_copy`, and gives that while the copy is unconfirmed.
import ./protocol {
  BootId, Counters, Gap, HostId, Memory, Message, Reply, Request, RequestId, answers_needed,
  are_valid, counters_for, is_valid, quorum, remembers, remembers_all,
}
import ./snapshot { Snapshot }

part proofs/host, proofs/verdict, proofs/origins, proofs/events, proofs/rounds
part proofs/unconfirmed

// What a peer has said about the counters that are being published.
pub type Vote = silent | rebuilding | holds(BootId) | confirmed

pub fn Vote.is_holder(self) -> Bool { self is :holds(_) | :confirmed }

// A restart publishes to reserve, and then to boot.
pub type Purpose = reserve | boot | save

// One attempt to publish a host's counters. It has a vote for each host, and its own stays silent.
pub data Attempt { purpose: Purpose, votes: List<Vote> }

// What a peer has said about the latest save of a host that is restarting.
pub type Answer = silent | rebuilding | remembers(Int, Gap)

pub fn Answer.is_evidence(self) -> Bool { self is :remembers(_, _) }

// The answer's counter, unless it was written before the latest boot and is newer than its copy.
pub spec fn Answer.counted(self, latest: Gap) -> Int? {
  :remembers(counter, gap) = self else return none
  if gap.next < latest.next and counter > latest.booted { none } else { counter }
}

// What a restarting host has gathered: the counter on its disk, an answer for each host, and the
// latest gap in any of them. Its own answer stays silent.
pub data Survey { disk: Int, answers: List<Answer>, gap: Gap }

// The grounds for a boot verdict.
pub type Evidence =
  | peers(Survey)                    // At a restart.
  | safe(disk: Int, held: Counters)  // At a power-up, with what the safe held for this host.

// The counter of the copy that was judged.
pub fn Evidence.disk(self) -> Int {
  match self {
    :peers(survey) => survey.disk
    :safe(disk, _) => disk
  }
}

// That of the latest boot that the evidence tells of.
pub spec fn Evidence.gap(self) -> Gap {
  match self {
    :peers(survey) => survey.gap
    :safe(_, held) => held.gap
  }
}

// What was said, without regard to who said it.
pub spec fn Evidence.answers(self) -> [Answer] {
  match self {
    :peers(survey) => survey.answers
    :safe(_, held) => [Answer.remembers(held.saved, held.gap)]
  }
}

// An answer has a higher counter than this, which still counts.
pub spec fn Evidence.has_above(self, counter: Int) -> Bool {
  any answer in @answers() { answer.counted(@gap()) is some(higher) and higher > counter }
}

// An answer that still counts has the disk's counter, or a higher one.
pub spec fn Evidence.has_as_new_as_disk(self) -> Bool {
  any answer in @answers() {
    answer.counted(@gap()) is some(counter) and counter >= @disk()
  }
}

pub type Phase =
  | off
  | rebuilding(Survey)
  | refused  // The machine stays down, but the host has its memory back and serves its peers.
  | running
  | holding(Attempt)   // The first round.
  | checking(Attempt)  // The second round.

pub type Input =
  | stop
  | restart(boot: BootId, disk: Int)  // A fresh id, and the counter of the copy that was loaded.
  | power_up(boot: BootId, disk: Int, Memory)  // A restart that is given the safe's memory.
  | save
  | timeout
  | receive(Message)

pub type Event =
  | wrote(Int)  // The state goes to disk with this counter, before any message is sent.
  | published(Counters, Attempt)  // The save is confirmed, or the machine boots.
  | accepted(Evidence)  // The disk is fresh enough, and will boot after two publications.
  | refused(Evidence)

// The counter of the copy that an event is about.
pub spec fn Event.counter(self) -> Int {
  match self {
    :wrote(counter) => counter
    :published(counters, _) => counters.saved
    :accepted(evidence) | :refused(evidence) => evidence.disk()
  }
}

// The counter of the copy that the host wrote or accepted, or else zero.
pub spec fn Event.vouches_for(self) -> Int {
  if self is :wrote(_) | :accepted(_) { @counter() } else { 0 }
}

pub spec fn Event.is_from_safe(self) -> Bool {
  self is :accepted(:safe(_, _)) | :refused(:safe(_, _))
}

pub data Output { messages: List<Message> = [], event: Event? = none }

pub type Host {
  pub readonly id: HostId,
  pub readonly request: RequestId,  // The only request whose replies count.
  pub readonly memory: Memory,      // For each host, including this one.
  pub readonly phase: Phase,
  // Its own counters from just before it last wrote or judged a copy.
  pub readonly own_before_copy: Counters = protocol.blank,
  snapshot: Snapshot? = none,  // The memory again, in the form that its recent answers share.
}
  claim @id < @memory.size
  claim if @snapshot is some(shared) { shared.counters() == @memory }

// A host in a cluster that has just been set up.
pub fn Host.new(id: HostId, host_count: Size) -> Host {
  require id < host_count

  memory =
    List.filled(host_count, Counters { saved: 0, reserved: 1, gap: Gap { booted: 0, next: 1 } })
  Host { id, request: RequestId { boot: 0, serial: 0 }, memory: Frozen.of(memory), phase: :running }
}

pub fn Host.own(self) -> Counters {
  claim never panics

  @memory[@id]
}

pub fn Host.has_memory(self) -> Bool { not (@phase is :off | :rebuilding(_)) }

// The counter of a copy that the host has only its own word for. It's saving that copy, or it has
// accepted it though no answer was as new, and no quorum has confirmed its next counter yet.
pub fn Host.unconfirmed_copy(self) -> Int? {
  proved require @counts_in_order()
  claim result == if @has_unconfirmed_copy() { @own().saved } else { none }

  is_waiting = @phase is :holding(attempt) | :checking(attempt) and attempt.purpose is not :boot
  if is_waiting and @own().saved > @own_before_copy.saved { @own().saved } else { none }
}

// What the host gives the safe, which leaves out its own unconfirmed copy. It still gives the
// counters from before that copy, since the other givers may all have missed those.
pub fn Host.memory_for_safe(self) -> Memory {
  proved require @counts_in_order()
  claim result.size == @memory.size,
    every owner, counters in result { counters == @counters_for_safe(owner) }

  var memory = @memory
  if @unconfirmed_copy() is not none {
    memory.edit_value(given => { given[@id] = @own_before_copy })
  }

  memory
}

// The counter of the copy that the machine is running, or is waiting to boot.
pub spec fn Host.loaded(self) -> Int? {
  match @phase {
    :off | :refused => none
    :rebuilding(survey) => survey.disk
    :running | :holding(_) | :checking(_) => @memory.get(@id)?.saved
  }
}

// The counter of the copy that the host would judge on this input.
pub spec fn Host.loaded_for(self, input: Input) -> Int? {
  if input is :power_up(_, disk, _) { disk } else { @loaded() }
}

pub spec fn Host.purpose(self) -> Purpose? {
  if @phase is :holding(attempt) | :checking(attempt) { attempt.purpose } else { none }
}

// A purpose only changes with an event, or when a boot has reserved its counter and goes on.
pub spec fn keeps_its_purpose(before: Host, after: Host, event: Event?) -> Bool {
  match event {
    some(:wrote(_)) => after.purpose() == :save
    some(:accepted(_)) => after.purpose() == :reserve
    some(:published(_, attempt)) =>
      before.purpose() == attempt.purpose and attempt.purpose is not :reserve
    else => after.purpose() is none
      or after.purpose() == before.purpose()
      or has_just_reserved(before, after)
  }
}

pub spec fn has_just_reserved(before: Host, after: Host) -> Bool {
  before.purpose() == :reserve and after.purpose() == :boot
}

pub fn Host.handle(edit self, input: Input) -> Output {
  proved require @is_sound(), @can_handle(input)

  // A save is confirmed, or a machine boots, only when a quorum of peers has confirmed.
  claim if result.event is some(:published(_, attempt)) {
    attempt.votes.size == @memory.size
      and attempt.votes[@id] is :silent
      and 2 * attempt.votes.count(vote => vote is :confirmed) > @memory.size - 1
  }

  // A peer only confirms counters that it still has in its memory.
  claim if input is :receive(asked) and asked.body is :request(:check(counters)) {
    remembers(old @memory, asked.from, counters)
      or every message in result.messages { message.body is not :reply(:still_held(_)) }
  }

  // No counter survives a restart, so no proof can lean on one that a real host would have lost.
  claim if input is :restart(_, _) {
    @request.serial == 0 and every counters in @memory + [@own_before_copy] {
      counters.saved == counters.reserved == counters.gap.booted == counters.gap.next == 0
    }
  }

  // A host that is still rebuilding gives no evidence.
  claim if (old self).phase is :rebuilding(_) {
    every message in result.messages { message.body is :request(_) | :reply(:rebuilding) }
  }

  // With too few answers it stays blocked. Only answers from half of all the hosts, rounded down,
  // or a power-up give it a memory or a verdict.
  claim if not (old self).has_memory() and (@has_memory() or result.event is not none) {
    input is :power_up(_, _, _)
      or (result.event is some(:accepted(:peers(survey)) | :refused(:peers(survey)))
        and survey.answers.size == @memory.size
        and survey.answers[@id] is :silent
        and survey.answers.count(answer => answer is :remembers(_, _)) >= @memory.size / 2)
  }

  // A power-up gives it a verdict at once, and all that it remembers of its peers is the safe's.
  claim if input is :power_up(_, _, memory) {
    result.event is some(:accepted(_) | :refused(_))
      and every peer, counters in @memory { peer == @id or counters == memory[peer] }
  }

  // Each answer that it reports is the one that the peer sent, in reply to this restart, or
  // else the safe's.
  claim if @phase is :rebuilding(survey) {
    records_answers(old self, input, survey) and is_latest_gap(survey.gap, survey.answers)
  }

  claim if result.event is some(:accepted(evidence) | :refused(evidence)) {
    records_evidence(old self, input, evidence)
  }

  // It judges the disk that it loaded, and refuses it just when one of those answers has a higher
  // counter that counts, or the latest boot in them abandoned it.
  claim if result.event is some(:accepted(evidence) | :refused(evidence)) {
    (old self).loaded_for(input) == evidence.disk()
      and is_latest_gap(evidence.gap(), evidence.answers())
      and (result.event is some(:refused(_)))
        == (evidence.has_above(evidence.disk())
          or evidence.gap().booted < evidence.disk() < evidence.gap().next)
  }

  // If it accepts a copy that's newer than every answer that counted, it would give the safe what
  // those answers told it instead. That lasts until a quorum has confirmed its next counter.
  claim if result.event is some(:accepted(evidence)) {
    @counters_for_safe(@id)
      == if evidence.has_as_new_as_disk() { @own() } else { (old self).grounds(input) }
  }

  claim if (old self).purpose() == :reserve and @purpose() == :reserve {
    @counters_for_safe(@id) == (old self).counters_for_safe(@id)
  }

  // The verdict that it reports is the one that it acts on.
  claim (result.event is some(:refused(_)))
    == (@phase is :refused and (old self).phase is not :refused)

  // However often it starts over, a boot is reported as a boot, and a save as a save.
  claim keeps_its_purpose(old self, self, result.event)

  // The counter that is confirmed or booted is that of the copy that was last written or loaded.
  claim if result.event is some(:published(counters, _)) { (old self).loaded() == counters.saved }
  claim if @loaded() is some(counter) {
    match (input, result.event) {
      (:restart(_, disk) | :power_up(_, disk, _), _) => counter == disk
      (_, some(:wrote(written))) => counter == written
      else => (old self).loaded() == counter
    }
  }

  // What the proof about the whole cluster needs.
  claim input is not :stop or result.messages.is_empty()
  claim follows_rules(old self, input, self, result)
  claim reports_faithfully(old self, input, self, result)
  claim invents_nothing(old self, input, self, result)
  claim keeps_its_copy(old self, input, self, result.event)
  claim makes_progress(old self, input, self, result)

  match input {
    :stop => {
      @phase = :off
      Output {}
    }
    :restart(boot, disk) => Output { messages: @restart(boot, disk) }
    :power_up(boot, disk, memory) => @power_up(boot, disk, memory)
    :save => @save()
    :timeout => Output { messages: @retry() }
    :receive(message) => @receive(message)
  }
}

fn Host.remember(edit self, owner: HostId, counters: Counters) {
  require owner < @memory.size

  @snapshot = @snapshot.take()?.changed(owner, counters)
  @memory.edit_value(memory => { memory[owner] = counters })
}

fn Host.replace_memory(edit self, take memory: Memory) {
  require memory.size == @memory.size

  @snapshot = none
  @memory = memory
}

fn Host.restart(edit self, boot: BootId, disk: Int) -> List<Message> {
  @request = RequestId { boot, serial: 0 }

  // Nothing is judged by this memory, or served from it, until enough peers have answered.
  @replace_memory(Frozen.of(List.filled(@memory.size, protocol.blank)))
  @own_before_copy = protocol.blank
  answers = List.filled(@memory.size, Answer.silent)
  @phase = :rebuilding(Survey { disk, answers, gap: protocol.blank.gap })
  @ask(:recall)
}

fn Host.power_up(edit self, boot: BootId, disk: Int, memory: Memory) -> Output {
  require memory.size == @memory.size

  @request = RequestId { boot, serial: 0 }
  @replace_memory(memory)
  @judge(:safe(disk, @own()))
}

// Only a running machine can save, since only then is its next counter known to be reserved.
fn Host.save(edit self) -> Output {
  if @phase is not :running { return Output {} }
  @own_before_copy = @own()
  counter = @own().reserved
  @remember(@id, Counters { ..@own(), saved: counter, reserved: counter + 1 })
  Output { messages: @publish(:save), event: :wrote(counter) }
}

fn Host.retry(edit self) -> List<Message> {
  match @phase {
    :rebuilding(_) => @ask(:recall)
    :holding(attempt) | :checking(attempt) => @publish(attempt.purpose)
    :off | :refused | :running => []
  }
}

// Whether `retry` would change what this host has from the peer, or what the peer holds for it. A
// rebuilding host keeps the answers that it has, but any other begins again with no votes. Only a
// simulation can ask this, since it looks inside the peer.
pub fn Host.is_worth_asking(self, peer: Host, is_reachable: Bool) -> Bool {
  can_serve = is_reachable and peer.has_memory()
  match @phase {
    :rebuilding(survey) => match survey.answers[peer.id] {
      :silent => is_reachable
      :rebuilding => can_serve
      :remembers(_, _) => false
    }
    :holding(attempt) => match attempt.votes[peer.id] {
      :silent => is_reachable
      :rebuilding => can_serve or not is_reachable
      :holds(_) | :confirmed => not (can_serve and peer.memory[@id].covers(@own()))
    }
    :checking(_) => true
    :off | :refused | :running => false
  }
}

fn Host.receive(edit self, message: Message) -> Output {
  if @phase is :off { return Output {} }
  match message.body {
    :request(request) => {
      reply = @serve(message.from, request)
      Output {
        messages: [Message { from: @id, to: message.from, id: message.id, body: :reply(reply) }],
      }
    }
    :reply(_) if message.id != @request => Output {}
    :reply(reply) => match @phase {
      :rebuilding(survey) => @count_answer(survey, message.from, reply)
      :holding(attempt) => @count_hold(attempt, message.from, reply)
      :checking(attempt) => @count_check(attempt, message.from, reply)
      :off | :refused | :running => Output {}
    }
  }
}

fn Host.serve(edit self, peer: HostId, request: Request) -> Reply {
  if not @has_memory() { return :rebuilding }
  match request {
    :recall => {
      answer = @snapshot else Snapshot(@memory)
      @snapshot = answer
      :remembered(answer)
    }
    :hold(counters) => {
      @remember(peer, @memory[peer].merged(counters))
      :held(counters, @request.boot)
    }
    :check(counters) if @memory[peer].covers(counters) => :still_held(@request.boot)
    :check(_) => :not_held
  }
}

fn Host.count_answer(edit self, take survey: Survey, peer: HostId, reply: Reply) -> Output {
  if survey.answers[peer].is_evidence() { return Output {} }
  match reply {
    :remembered(answer) => {
      @replace_memory(Frozen.of(answer.merged_with(@memory)))
      counters = answer.get(@id)
      survey.answers[peer] = :remembers(counters.saved, counters.gap)
      survey.gap = @own().gap
    }
    :rebuilding => survey.answers[peer] = :rebuilding
    else => return Output {}
  }

  if survey.answers.count(answer => answer.is_evidence()) < answers_needed(@memory.size) {
    @phase = :rebuilding(survey)
    return Output {}
  }

  @judge(:peers(survey))
}

fn Host.judge(edit self, take evidence: Evidence) -> Output {
  @own_before_copy = @own()
  if not @own().allows(evidence.disk()) {
    @phase = :refused
    return Output { event: :refused(evidence) }
  }

  // A save that was cut short may have put the reserved counter on a copy that is now hidden. If
  // the counter were used again, that copy could pass for the newer save.
  reserved = max(@own().reserved, evidence.disk()) + 1
  @remember(@id, Counters { ..@own(), saved: evidence.disk(), reserved })
  Output { messages: @publish(:reserve), event: :accepted(evidence) }
}

// Starts the first round, with no votes from any earlier attempt.
fn Host.publish(edit self, purpose: Purpose) -> List<Message> {
  @request.serial += 1
  @phase = :holding(Attempt { purpose, votes: List.filled(@memory.size, Vote.silent) })
  @ask(:hold(@own()))
}

fn Host.count_hold(edit self, take attempt: Attempt, peer: HostId, reply: Reply) -> Output {
  match reply {
    :held(counters, boot) if counters == @own() => attempt.votes[peer] = :holds(boot)
    :rebuilding if attempt.votes[peer] is :silent => attempt.votes[peer] = :rebuilding
    else => return Output {}
  }

  if attempt.votes.count(vote => vote.is_holder()) < quorum(@memory.size) {
    @phase = :holding(attempt)
    return Output {}
  }

  @request.serial += 1
  messages = @ask(:check(@own())).filter(message => attempt.votes[message.to].is_holder())
  @phase = :checking(attempt)
  Output { messages }
}

fn Host.count_check(edit self, take attempt: Attempt, peer: HostId, reply: Reply) -> Output {
  :holds(boot) = attempt.votes[peer] else return Output {}

  // A peer that has restarted doesn't count even if it has the counters again, because it may have
  // helped others to rebuild while it was without them.
  if reply != :still_held(boot) { return Output { messages: @publish(attempt.purpose) } }

  attempt.votes[peer] = :confirmed
  if attempt.votes.any(vote => vote is :holds(_)) {
    @phase = :checking(attempt)
    return Output {}
  }

  if attempt.purpose is :reserve {
    own = @own()
    @remember(@id, Counters { ..own, gap: Gap { booted: own.saved, next: own.reserved } })
    return Output { messages: @publish(:boot) }
  }

  @phase = :running
  Output { event: :published(@own(), attempt) }
}

// Addresses the current request to every peer.
fn Host.ask(self, request: Request) -> List<Message> {
  claim every message in result {
    message.from == @id
      and message.to != @id
      and message.to < @memory.size
      and message.id == @request
      and message.body == :request(request)
  }

  claim every peer in 0..@memory.size {
    peer == @id or any message in result { message.to == peer }
  }

  var messages = List<Message>()
  for peer in 0..@memory.size {
    if peer != @id {
      messages.push(Message { from: @id, to: peer, id: @request, body: :request(request) })
    }
  }

  messages
}
