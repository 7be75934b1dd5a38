// Replays a trace, and notes each fault. A trace says what really happened, so an event takes
// effect even if it's a fault, except that nothing changes a resource that has been released.

part proofs/replay

import ./borrows { Borrow, Borrows }
import ./events { Event, Step }
import ./findings { Finding }
import ./history
import ./hold_stack { HoldEntry }
import ./ledger { Ledger, Owner, ResourceId, max_events }
import ./mirror { mirrors, thing_of }
import ./names { NameProblem }
import ./scopes { ScopeId }

// README.md says when each is reported, and what its cause is.
pub table FaultKind     | title: Str {
  double_release        | "double release"
  late_use              | "late use"
  borrow_outlives_owner | "borrow outlives its owner"
  not_the_owner         | "not the owner"
  not_borrowed          | "not borrowed"
  owner_ended           | "owner had ended"
}

// The cause is the earlier event that makes this step wrong.
pub data Fault { kind: FaultKind, step: Step, cause: Step }

// The trace can't be understood, which is a mistake in the recording and not in what it records.
pub data BadTrace { step: Step, problem: NameProblem }

pub BadTrace is Shown {
  fn text(self) -> Text { "can't audit \"{@step}\": {@problem}" }
}

pub data Outcome { ledger: Ledger, faults: List<Fault> }

// When each scope or resource last did something with a resource.
pub type Times = Map<(ResourceId, Owner), Size>

type Replay {
  events: [Event],
  now: Size = 0,
  ledger: Ledger = Ledger.new(),
  borrows: Borrows = Borrows.new(),
  faults: List<Fault> = [],
  // When each one last gave back a borrow of a resource or had a hold on it taken, by whoever.
  last_partings: Times = Map(),
  // When each one last called release on a resource that outlived the call, whoever's hold went.
  last_release_calls: Times = Map(),
}
  claim are_quoted(@faults, @events)

// The limit is the one that README.md gives, and not `max_events`, so that lowering that would
// show.
pub spec fn is_refused(events: [Event], at: Int) -> Bool {
  at + 1 >= 1 << 32 or not history.is_understood(events, at)
}

pub spec fn is_first_refused(events: [Event], step: Step) -> Bool {
  events.get(step.index) == step.event
    and is_refused(events, step.index)
    and every at in 0..step.index { not is_refused(events, at) }
}

pub spec fn as_findings(faults: [Fault]) -> [Finding] {
  opaque
  faults.map(fault => Finding { kind: fault.kind, at: fault.step.index, cause: fault.cause.index })
}

// Whether each fault's step and cause are the trace's own events, and the cause is the earlier.
pub spec fn are_quoted(faults: [Fault], events: [Event]) -> Bool {
  every fault in faults {
    fault.cause.index < fault.step.index
      and events.get(fault.step.index) == fault.step.event
      and events.get(fault.cause.index) == fault.cause.event
  }
}

pub fn replay(events: [Event]) -> Outcome fails BadTrace {
  claim fails == any at in 0..events.size { is_refused(events, at) }
  claim if fails BadTrace(bad) { is_first_refused(events, bad.step) }
  claim if succeeds { mirror.is_final(result.ledger, events) }
  claim if succeeds {
    are_quoted(result.faults, events)
      and as_findings(result.faults) == findings.all_before(events, events.size)
  }

  var state = Replay { events }
  for index, event in events {
    invariant identical(state.events, events) and index <= max_events and state.is_before(index)
    invariant every at in 0..index { not is_refused(events, at) }

    if index == max_events {
      fail BadTrace { step: Step { index, event }, problem: :too_many_events }
    }

    state.now = index
    state.apply(event) catch problem { fail BadTrace { step: Step { index, event }, problem } }
  }

  Outcome { ledger: state.ledger, faults: state.faults }
}

fn Replay.apply(edit self, event: Event) {
  proved require @is_ready() and event == @events[@now]
  claim succeeds == history.is_understood(old @events, old @now)
  claim if succeeds { @follows(old self) }

  name = event.subject
  names = @ledger.names
  match event.action {
    :open(none) => @open(name)
    :open(some(parent)) => @open_inside(name, names.find_scope(parent))
    :close => @close(names.find_scope(name))
    :acquire(owner) => @acquire(name, names.find_owner(owner))
    :transfer(giver, heir) => {
      @transfer(names.find_resource(name), names.find_owner(giver), names.find_owner(heir))
    }
    :retain(owner) => @retain(names.find_resource(name), names.find_owner(owner))
    :borrow(borrower) => @borrow(names.find_resource(name), names.find_owner(borrower))
    :give_back(borrower) => @give_back(names.find_resource(name), names.find_owner(borrower))
    :use(user) => @use(names.find_resource(name), names.find_owner(user))
    :release(releaser) => @release(names.find_resource(name), names.find_owner(releaser))
  }
}

fn Replay.open(edit self, name: Str) {
  proved require @is_ready()
    and name == @events[@now].subject
    and @events[@now].action is :open(none)
  claim succeeds == history.is_understood(old @events, old @now)
  claim if succeeds { @follows(old self) } by { quiet_event_is_replayed(old self, self) }

  @ledger.open(name, none, @now)
}

fn Replay.open_inside(edit self, name: Str, parent: ScopeId) {
  proved require @is_ready() and name == @events[@now].subject
  proved require @events[@now].action is :open(some(outer)) and @is_named(:scope(parent), outer)
  claim succeeds == history.is_understood(old @events, old @now)
  claim if succeeds { @follows(old self) } by { quiet_event_is_replayed(old self, self) }

  if @ledger.end_of(:scope(parent)) is some(end) { @blame(:owner_ended, end) }
  prove @has_blamed(old self)
  @ledger.open(name, parent, @now)
}

fn Replay.close(edit self, scope: ScopeId) {
  proved require @is_ready() and @events[@now].action is :close
  proved require @is_named(:scope(scope), @events[@now].subject)
  claim @follows(old self)

  if @ledger.end_of(:scope(scope)) is some(end) { @blame(:owner_ended, end) }
  prove @has_blamed(old self)
  spec was = @ledger
  closed = @ledger.close(scope, @now)
  prove every at, inner in @ledger.scopes.entries {
    (inner.closed is not none)
      == (was.scopes.entries[at].closed is not none or history.closes(@events, @now, inner.opened))
  } by {
    mirror.closes_within(was, @ledger, @events, @now, scope, at)
  }

  @judge_borrows(closed.flat_map(inner => @ledger.received_by(:scope(inner))), proof_only(old self))
}

fn Replay.acquire(edit self, name: Str, owner: Owner) {
  proved require @is_ready() and name == @events[@now].subject
  proved require @events[@now].action is :acquire(actor) and @is_named(owner, actor)
  claim succeeds == history.is_understood(old @events, old @now)
  claim if succeeds { @follows(old self) } by { quiet_event_is_replayed(old self, self) }

  if @ledger.end_of(owner) is some(end) { @blame(:owner_ended, end) }
  prove @has_blamed(old self)
  @ledger.acquire(name, owner, @now)
  proof mirror.first_hold_is_noted(
    old @ledger,
    @ledger,
    @events,
    @now,
    ResourceId(old @ledger.resources.size),
    HoldEntry { owner, since: @now },
  )
}

fn Replay.transfer(edit self, resource: ResourceId, giver: Owner, heir: Owner) {
  proved require @is_ready_for(resource, giver)
  proved require @events[@now].action is :transfer(_, to) and @is_named(heir, to)
  claim @follows(old self) by {
    // If no borrows were judged, it's because nothing was left ownerless.
    if not @follows(old self) { quiet_event_is_replayed(old self, self) }
  }

  @judge_transfer(resource, giver, heir)
  if resource.released is not none { return }

  moved = @ledger.transfer(resource, @owner_to_take_from(resource, giver), heir, @now)
  @last_partings[(resource, moved.owner)] = @now
  proof transfer_is_applied(old self, self, resource, giver, moved, HoldEntry {
    owner: heir,
    since: @now,
  })

  @judge_borrows([resource], proof_only(old self))
}

fn Replay.judge_transfer(edit self, resource: ResourceId, giver: Owner, heir: Owner) {
  proved require @is_ready_for(resource, giver)
  proved require @events[@now].action is :transfer(_, to) and @is_named(heir, to)
  claim @has_only_blamed(old self)

  proof mirror.owners_agree(@ledger, @events, @now, resource, giver)
  if resource.released is some(release) {
    @blame(:late_use, release)
  } else if not @ledger.is_owner(resource, giver) {
    @blame(:not_the_owner, @ledger.newest_hold(resource).since)
  } else if (@ledger.end_of(giver) else @ledger.end_of(heir)) is some(end) {
    @blame(:owner_ended, end)
  }
}

fn Replay.retain(edit self, resource: ResourceId, owner: Owner) {
  proved require @is_ready_for(resource, owner) and @events[@now].action is :retain(_)
  claim @follows(old self) by {
    if (old @ledger).is_living(:resource(resource)) {
      retain_is_replayed(old self, self, resource, HoldEntry { owner, since: @now })
    } else {
      quiet_event_is_replayed(old self, self)
    }
  }

  if @expiry(resource, owner) is some(cause) { @blame(:late_use, cause) }
  prove @has_blamed(old self)
  if resource.released is none { @ledger.retain(resource, owner, @now) }
}

fn Replay.borrow(edit self, resource: ResourceId, borrower: Owner) {
  proved require @is_ready_for(resource, borrower) and @events[@now].action is :borrow(_)
  claim @follows(old self) by { quiet_event_is_replayed(old self, self) }

  expiry = @expiry(resource, borrower)
  if expiry is some(cause) { @blame(:late_use, cause) }
  prove @has_blamed(old self)

  // A late borrow is kept too, so that giving it back isn't a second fault.
  @borrows.begin(resource, Borrow { began: @now, borrower }, is_watched: expiry is none)
  proof mirror.borrow_is_noted(old @borrows, @borrows, @ledger, @events, @now, resource, borrower)
}

fn Replay.give_back(edit self, resource: ResourceId, borrower: Owner) {
  proved require @is_ready_for(resource, borrower) and @events[@now].action is :give_back(_)
  claim @follows(old self) by { quiet_event_is_replayed(old self, self) }

  proof mirror.actor_has_its_borrows(@borrows, @ledger, @events, @now, resource, borrower)
  had_it = @borrows.give_back(resource, borrower)
  proof mirror.borrow_is_noted(old @borrows, @borrows, @ledger, @events, @now, resource, borrower)
  proof mirror.watch_fits(old @borrows, @ledger, @events, @now)
  prove mirror.follows_borrowing(@borrows, old @borrows, @ledger, @events, @now) by {
    mirror.ids_are_distinct(@ledger, @events, @now)
  }

  prove had_it == (findings.parter(@events, @now) is not none)
  if had_it {
    @last_partings[(resource, borrower)] = @now
    proof mirror.parting_is_noted(
      old @last_partings,
      @last_partings,
      @ledger,
      @ledger,
      @events,
      @now,
      resource,
      borrower,
    )
  } else {
    @blame(:not_borrowed, @last_partings.get((resource, borrower)) else resource.acquired)
  }

  prove @has_blamed(old self)
}

fn Replay.use(edit self, resource: ResourceId, user: Owner) {
  proved require @is_ready_for(resource, user) and @events[@now].action is :use(_)
  claim @follows(old self) by { quiet_event_is_replayed(old self, self) }

  proof mirror.actor_has_its_borrows(@borrows, @ledger, @events, @now, resource, user)
  expiry = @expiry(resource, user)
  proof mirror.owners_agree(@ledger, @events, @now, resource, user)

  // The cause of a fault has to be an earlier event. Saying so here saves a long search.
  prove if expiry is some(cause) { cause < @now }
  prove if @last_partings.get((resource, user)) is some(cause) { cause < @now }
  if (expiry else @parting(resource, user)) is some(cause) { @blame(:late_use, cause) }
  prove @has_blamed(old self)
}

fn Replay.release(edit self, resource: ResourceId, releaser: Owner) {
  proved require @is_ready_for(resource, releaser) and @events[@now].action is :release(_)
  claim @follows(old self) by {
    // If no borrows were judged, it's because nothing was left ownerless.
    if not @follows(old self) { quiet_event_is_replayed(old self, self) }
  }

  @judge_release(resource, releaser)
  if resource.released is not none { return }

  dropped = @ledger.release(resource, @owner_to_take_from(resource, releaser), @now)
  var affected: List<ResourceId> = [resource]
  if resource.released is none {
    @last_partings[(resource, dropped.owner)] = @now
    @last_release_calls[(resource, releaser)] = @now
  } else {
    affected.append(@ledger.received_by(:resource(resource)))
  }

  proof release_is_applied(old self, self, resource, releaser, dropped)
  @judge_borrows(affected, proof_only(old self))
}

fn Replay.judge_release(edit self, resource: ResourceId, releaser: Owner) {
  proved require @is_ready_for(resource, releaser) and @events[@now].action is :release(_)
  claim @has_only_blamed(old self)

  proof mirror.owners_agree(@ledger, @events, @now, resource, releaser)
  if resource.released is some(release) {
    @blame(:double_release, release)
  } else if not @ledger.is_owner(resource, releaser) {
    match @last_release_calls.get((resource, releaser)) {
      some(release) => @blame(:double_release, release)
      none => @blame(:not_the_owner, @ledger.newest_hold(resource).since)
    }
  } else if releaser is :scope(scope) and scope.closed is some(end) {
    // Only a scope can be too late. A released resource may go on to release what it owns, as a
    // destructor does.
    @blame(:owner_ended, end)
  }
}

// Reports the borrows that go on although one of these resources, or all of its owners, have ended.
// A borrow ends with its borrower, so one whose borrower ends in this same event is in time.
// This comes last in an event, and `was` is the replay before that event.
fn Replay.judge_borrows(edit self, affected: [ResourceId], was: ProofOnly<Replay>) {
  proved require @is_ready_to_judge(was, affected)
  claim @follows(was)

  resources = @ledger.find_ownerless(affected)
  proof stays_applied(was, old self, self)
  proof holds_are_applied(was, self)
  prove mirror.leaves_ownerless(@ledger, was.ledger, resources) by {
    @ledger.seen_ends_change_nothing(old @ledger)
  }

  spec unjudged = @borrows
  proof mirror.watch_fits(unjudged, was.ledger, @events, @now)
  proof mirror.ownerless_are_known(unjudged, was.ledger, @ledger, @events, @now, resources)
  outliving = @borrows.judge(resources, @ledger, proof_only(@now))
  proof mirror.watch_is_judged(unjudged, @borrows, @ledger, @events, @now, resources)
  proof mirror.stranded_are_listed(outliving, @events, @now, @now)
  spec judged = self
  for began in outliving {
    invariant identical(self, Replay { ..judged, faults: @faults })

    @blame(:borrow_outlives_owner, began)
  }

  proof event_is_replayed(was, self)
}

// Returns whose hold is taken when one releases a resource or hands it over. If the actor has none,
// the newest goes, as a real count would drop.
fn Replay.owner_to_take_from(self, resource: ResourceId, actor: Owner) -> Owner {
  proved require @ledger.is_living(:resource(resource))
  claim @ledger.has_hold_by(resource, result)

  if @ledger.is_owner(resource, actor) { actor } else { @ledger.newest_hold(resource).owner }
}

// Returns when it became too late to touch a resource, because it, its user or all its owners
// ended.
fn Replay.expiry(edit self, resource: ResourceId, user: Owner) -> Size? {
  proved require @is_ready_for(resource, user)
  claim is_expiry(result, @events, @now) and @says_the_same_as(old self)
  claim @is_ready() and @ledger.has_the_holds_of(old @ledger) by { stays_ready(old self, self) }

  proof mirror.ownerless_agree(@ledger, @events, @now, resource)
  resource.released else @ledger.end_of(user) else @ledger.orphaned_at(resource)
}

// Returns when a user parted with a resource, unless the user has it again.
fn Replay.parting(self, resource: ResourceId, user: Owner) -> Size? {
  proved require @ledger.has(:resource(resource))

  if @ledger.is_owner(resource, user) or @borrows.has(resource, user) { return none }
  @last_partings.get((resource, user))
}

fn Replay.blame(edit self, kind: FaultKind, cause: Size) {
  proved require cause < @now < @events.size
  claim identical(self, Replay { ..old self, faults: @faults })
  claim as_findings(@faults) == as_findings(old @faults) + [Finding { kind, at: @now, cause }]

  @faults.push(Fault { kind, step: @step(@now), cause: @step(cause) })
}

fn Replay.step(self, index: Size) -> Step {
  proved require index < @events.size

  Step { index, event: @events[index] }
}
