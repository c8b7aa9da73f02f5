// How a host's events follow the copy that it has loaded. The simulator needs this to report each
// event under the right label.
part of host

// Only a restart, a power-up, a save, a stop or a refusal changes which copy a host has loaded, and
// each event is about that copy.
pub spec fn keeps_its_copy(before: Host, input: Input, after: Host, event: Event?) -> Bool {
  if not announces_changes(before, after, event) { return false }
  match (input, event) {
    (:restart(_, disk), _) => event is none and after.loaded() == disk
    (:power_up(_, disk, _), some(:accepted(evidence))) =>
      evidence.disk() == disk and after.loaded() == disk
    (:power_up(_, disk, _), some(:refused(evidence))) =>
      evidence.disk() == disk and after.phase is :refused
    (:power_up(_, _, _), _) => false
    (:stop, _) => event is none and after.phase is :off
    (:save, _) if before.phase is :running =>
      event is some(:wrote(counter)) and counter > 0 and after.loaded() == counter
    (_, none) =>
      after.loaded() == before.loaded() and (after.phase is :off) == (before.phase is :off)
    (:receive(_), some(:refused(evidence))) =>
      before.loaded() == evidence.disk() and after.phase is :refused
    (:receive(_), some(other)) => other is not :wrote(_)
      and before.loaded() is some(counter)
      and other.counter() == counter
      and after.loaded() == counter
    else => false
  }
}

// A host only finishes rebuilding with a verdict, and only comes to be running by publishing.
pub spec fn announces_changes(before: Host, after: Host, event: Event?) -> Bool {
  (before.has_memory() or not after.has_memory() or event is some(:accepted(_) | :refused(_)))
    and (before.phase is :running or after.phase is not :running or event is some(:published(_, _)))
}
