// What a test records. Scopes and resources go by names of the test's choosing, and either kind can
// own or borrow a resource.

pub type Action =
  | open(Text?)  // Opens a scope, inside the named one if there is one.
  | close
  | acquire(Text)         // Names the resource's first owner.
  | transfer(Text, Text)  // Names the owner that hands it over, and then the one that gets it.
  | retain(Text)          // Names the owner that gets a hold.
  | borrow(Text)          // Names the borrower.
  | give_back(Text)       // Names the borrower.
  | use(Text)             // Names the user.
  | release(Text)         // Names the owner that drops a hold.

// The subject is a scope if the action opens or closes it, and otherwise a resource.
pub data Event { subject: Text, action: Action, place: Text }

pub Event is Shown {
  fn text(self) -> Text {
    what = match @action {
      :open(none) => "{@subject} opens"
      :open(some(parent)) => "{@subject} opens inside {parent}"
      :close => "{@subject} closes"
      :acquire(owner) => "{owner} acquires {@subject}"
      :transfer(owner, heir) => "{owner} hands {@subject} to {heir}"
      :retain(owner) => "{owner} retains {@subject}"
      :borrow(borrower) => "{borrower} borrows {@subject}"
      :give_back(borrower) => "{borrower} gives back {@subject}"
      :use(user) => "{user} uses {@subject}"
      :release(owner) => "{owner} releases {@subject}"
    }

    "{what} at {@place}"
  }
}

// An event and its position in the trace, counted from 0.
pub data Step { index: Size, event: Event }

pub Step is Shown {
  fn text(self) -> Text { "{@event} (event {@index})" }
}

// Records events in order. Recording never fails, so it can't disturb the code that's under test.
// Each `at` is a place in that code, such as "pool.stet:12".
pub type Trace { pub readonly events: List<Event> }

pub fn Trace.new() -> Trace { Trace { events: [] } }

// Opens a scope that's inside no other.
pub fn Trace.open(edit self, scope: Str, at: Str) { @record(scope, :open(none), at) }

// Opens a scope that will close when its parent does, at the latest.
pub fn Trace.open_inside(edit self, scope: Str, parent: Str, at: Str) {
  @record(scope, :open(parent), at)
}

// Closes a scope and those inside it. It doesn't release what they own.
pub fn Trace.close(edit self, scope: Str, at: Str) { @record(scope, :close, at) }

// Begins a resource's life. If it leaks, `at` is the origin that it's grouped by. Its name means it
// from the next event on, even if an unreleased resource had that name.
pub fn Trace.acquire(edit self, resource: Str, owner: Str, at: Str) {
  @record(resource, :acquire(owner), at)
}

// Gives an owner one more hold on a resource, even if it has one. Each hold needs its own release.
pub fn Trace.retain(edit self, resource: Str, owner: Str, at: Str) {
  @record(resource, :retain(owner), at)
}

// Hands an owner's newest hold on a resource over to another, which then has to release it.
pub fn Trace.transfer(edit self, resource: Str, owner: Str, to: Str, at: Str) {
  @record(resource, :transfer(owner, to), at)
}

// Begins a borrow, which lasts until the borrower gives the resource back or ends. It isn't a hold,
// so it doesn't keep the resource alive.
pub fn Trace.borrow(edit self, resource: Str, borrower: Str, at: Str) {
  @record(resource, :borrow(borrower), at)
}

// Ends the borrower's latest borrow of the resource.
pub fn Trace.give_back(edit self, resource: Str, borrower: Str, at: Str) {
  @record(resource, :give_back(borrower), at)
}

pub fn Trace.use(edit self, resource: Str, user: Str, at: Str) { @record(resource, :use(user), at) }

// Drops an owner's newest hold on a resource, whose life ends with its last hold. That doesn't
// release what the resource owns.
pub fn Trace.release(edit self, resource: Str, owner: Str, at: Str) {
  @record(resource, :release(owner), at)
}

fn Trace.record(edit self, subject: Str, take action: Action, place: Str) {
  @events.push(Event { subject, action, place })
}
