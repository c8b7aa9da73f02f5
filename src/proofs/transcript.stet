// Why every event reaches the transcript, under the label of the copy that its host has loaded.
part of simulator

// What has to be printed for an event.
spec fn report_of(names: [Text], ledgers: [Ledger], entry: Entry) -> [u8]? {
  opaque

  name = try names.get(entry.host)
  label = try (try ledgers.get(entry.host)).loaded
  "  {name}: " + narrator.explanation(names, entry.host, label, entry.event) + "\n"
}

spec fn includes(text: [u8], part: [u8]) -> Bool {
  opaque

  any at in 0..=text.size { appears_at(text, part, at) }
}

proof fn still_includes(text: [u8], longer: [u8], part: [u8]) {
  about includes(text, part), includes(longer, part)
  claim if includes(text, part) and text.is_prefix_of(longer) { includes(longer, part) }
}

proof fn includes_ending(text: [u8], part: [u8]) {
  claim includes(text + part, part)

  prove appears_at(text + part, part, text.size)
}

spec fn Simulator.is_reported(self, entry: Entry, text: [u8]) -> Bool {
  report_of(@narrator.names, @ledgers, entry) is some(report) and includes(text, report)
}

spec fn Simulator.is_about_loaded_copy(self, entry: Entry) -> Bool {
  @ledgers.get(entry.host) is some(ledger)
    and @narrator.label(entry.host, entry.event.counter()) == ledger.loaded
}

spec fn reports_events(was: Simulator, now: Simulator, text: [u8]) -> Bool {
  was.network.cluster.history.is_prefix_of(now.network.cluster.history)
    and every at in was.network.cluster.history.size..now.network.cluster.history.size {
      now.is_reported(now.network.cluster.history[at], text)
    }
}

// If the host has too few answers, this is the explanation of that.
spec fn is_explained(member: Host, names: [Text], ledger: Ledger, wait: Text?) -> Bool {
  :rebuilding(survey) = member.phase else return true
  ledger.loaded is some(label)
    and wait is some(said)
    and said == narrator.blocked_explanation(names, member.id, label, survey)
}

// If the host has too few answers, that's explained in the text, or was before in the same words.
spec fn Simulator.is_block_reported(self, id: Int, earlier: Text?, text: [u8]) -> Bool {
  some(:rebuilding(survey)) = @network.cluster.hosts.get(id)?.phase else return true
  name = @narrator.names.get(id) else return false
  label = @ledgers[id].loaded else return false
  words = narrator.blocked_explanation(@narrator.names, id, label, survey)
  (earlier is some(said) and said == words) or includes(text, "  {name}: " + words + "\n")
}

// If the host has its memory, then it has had a verdict since the history had this size.
spec fn Simulator.is_judged_since(self, id: Int, seen: Int) -> Bool {
  member = @network.cluster.hosts.get(id) else return false
  not member.has_memory() or any at, entry in @network.cluster.history {
    at >= seen and entry.host == id and entry.event is :accepted(_) | :refused(_)
  }
}

// If the machine is running, then it has booted or had a save confirmed since then.
spec fn Simulator.is_published_since(self, id: Int, seen: Int) -> Bool {
  member = @network.cluster.hosts.get(id) else return false
  member.phase is not :running or any at, entry in @network.cluster.history {
    at >= seen and entry.host == id and entry.event is :published(_, _)
  }
}

spec fn skips_no_event(was: Simulator, now: Simulator) -> Bool {
  seen = was.network.cluster.history.size
  every id, member in was.network.cluster.hosts {
    (member.has_memory() or now.is_judged_since(id, seen))
      and (member.phase is :running or now.is_published_since(id, seen))
  }
}
