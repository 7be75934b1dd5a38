// What each name in a trace means, which is the latest scope or resource to be given it.

import ./ledger { Owner, ResourceId, max_events }
import ./scopes { ScopeId }

pub type NameProblem =
  | unknown(Text)
  | in_use(Text)
  | not_a_scope(Text)
  | not_a_resource(Text)
  | too_many_events

pub NameProblem is Shown {
  fn text(self) -> Text {
    match self {
      :unknown(name) => "nothing called {name} has been opened or acquired"
      :in_use(name) => "{name} is in use: nothing can take an open scope's name, and a scope can't "
        + "take an unreleased resource's"
      :not_a_scope(name) => "{name} is a resource, and not a scope"
      :not_a_resource(name) => "{name} is a scope, and not a resource"
      :too_many_events => "a trace can have at most {max_events} events"
    }
  }
}

pub type Names { pub readonly bearers: Map<Text, Owner> = Map() }

pub fn Names.new() -> Names { Names {} }

pub fn Names.give(edit self, name: Str, bearer: Owner) { @bearers[name] = bearer }

pub fn Names.find_owner(self, name: Str) -> Owner {
  @bearers.get(name) else fail NameProblem.unknown(name)
}

pub fn Names.find_scope(self, name: Str) -> ScopeId {
  :scope(scope) = @find_owner(name) else fail NameProblem.not_a_scope(name)
  scope
}

pub fn Names.find_resource(self, name: Str) -> ResourceId {
  :resource(resource) = @find_owner(name) else fail NameProblem.not_a_resource(name)
  resource
}
