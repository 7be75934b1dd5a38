// The text that a report prints as.
part of report

pub Report is Shown {
  fn text(self) -> Text {
    var out = "{@resources.size.with_noun("resource", "resources")}: "
    out.add("{@count(:released).with_commas()} released, ")
    out.add("{@count(:owned).with_commas()} still owned, {@count(:leaked).with_commas()} leaked. ")
    out.add("{@faults.size.with_noun("fault", "faults")}.")

    for fault in @faults {
      out.add("\n\n{fault.kind.title}: {fault.step}\n  after {fault.cause}")
    }

    for origin in @origins {
      write_heading(edit out, origin, "leak", "leaks")
      for leak in origin.leaks { write_leak(edit out, leak) }
    }

    for origin in @accepted {
      write_heading(edit out, origin, "accepted leak", "accepted leaks")
    }

    out
  }
}

fn write_heading(edit out: Text, origin: Origin, singular: Str, plural: Str) {
  out.add("\n\n{origin.leaks.size.with_noun(singular, plural)} from {origin.place}, ")
  out.add("losing {origin.lost_count().with_noun("resource", "resources")}")
}

// What's kept alive is a flat list that names each holder. Indenting it as a tree would make the
// text of a long chain grow with the square of its length.
fn write_leak(edit out: Text, leak: Leak) {
  match leak.kind {
    :forgotten => for root in leak.roots {
      out.add("\n  {root.owner} forgot {root.name}, which it got at {root.received_at}")
      out.add("\n    left behind when {leak.cause}")
      if root.holds.size > 1 { write_holds(edit out, root, indent: "    ") }
    }
    :ring => {
      out.add("\n  a ring of {leak.roots.size.with_commas()}, formed when {leak.cause}")
      for member in leak.roots { write_held(edit out, "in the ring", member) }
    }
  }

  for held in leak.keeps_alive { write_held(edit out, "keeps alive", held) }
}

fn write_held(edit out: Text, label: Str, resource: Resource) {
  out.add("\n    {label}: {resource.name} from {resource.origin}, ")
  if resource.holds.size <= 1 { return out.add("held by {resource.owner}") }
  out.add("with {resource.holds.size.with_commas()} holds")
  write_holds(edit out, resource, indent: "      ")
}

fn write_holds(edit out: Text, resource: Resource, indent: Str) {
  for hold in resource.holds {
    out.add("\n{indent}{hold.owner} got a hold at {hold.given.event.place}")
    if hold.owner_ended is some(end) {
      out.add(", and ended without releasing {resource.name} when {end}")
    }
  }
}
