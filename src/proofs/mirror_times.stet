// Lemmas that carry the last partings and release calls over one event.
part of mirror

// Whether the times are as they were, but for one that is now.
pub spec fn has_noted(
  after: Times,
  before: Times,
  resource: ResourceId,
  who: Owner,
  now: Size,
) -> Bool {
  every key: (ResourceId, Owner) {
    after.get(key) == if key == (resource, who) { some(now) } else { before.get(key) }
  }
}

pub proof fn parting_is_noted(
  before: Times,
  after: Times,
  was: Ledger,
  ledger: Ledger,
  events: [Event],
  now: Size,
  resource: ResourceId,
  former: Owner,
) {
  require has_its_partings(before, was, events, now),
    has_noted(after, before, resource, former, now)
  require has_its_things(was, events, now), has_the_same_ids(ledger, was)
  require was.has(:resource(resource)),
    thing_of(was, :resource(resource)) == findings.subject_of(events, now)
  require was.has(former), thing_of(was, former) == findings.parter(events, now)
  claim has_its_partings(after, ledger, events, now + 1)
}

pub proof fn release_call_is_noted(
  before: Times,
  after: Times,
  was: Ledger,
  ledger: Ledger,
  events: [Event],
  now: Size,
  resource: ResourceId,
  releaser: Owner,
) {
  require has_its_release_calls(before, was, events, now),
    has_noted(after, before, resource, releaser, now)
  require has_its_things(was, events, now), has_the_same_ids(ledger, was)
  require are_acting(resource, releaser, was, events, now), events[now].action is :release(_)
  claim has_its_release_calls(after, ledger, events, now + 1)
}

pub proof fn release_calls_carry_over(
  last_release_calls: Times,
  was: Ledger,
  ledger: Ledger,
  events: [Event],
  now: Size,
) {
  require has_its_release_calls(last_release_calls, was, events, now),
    keeps_ids(ledger, was, now),
    not is_partial_release(events, now)
  claim has_its_release_calls(last_release_calls, ledger, events, now + 1)
}
