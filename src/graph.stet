// Turns the ledger at the end of a trace into a graph of what holds what, for leaks.stet to search.

part proofs/graph

import ./events { Event }
import ./history
import ./leaks { Standing }
import ./ledger { Ledger, ResourceEntry, ResourceId }
import ./mirror { is_final }
import ./paths

// A resource is known by its position, which is the same in the last three lists.
pub type Graph {
  pub readonly events: [Event],
  pub readonly entries: [ResourceEntry],
  pub readonly standings: List<Standing>,
  pub readonly holders: List<List<Size>>,  // The unreleased resources that have a hold on each.
}
  claim are_the_acquisitions(@entries, @events)
  claim has_true_standings(@standings, @entries, @events)
  claim has_true_edges(@holders, @entries, @events)

pub fn Graph.new(ledger: Ledger, events: [Event]) -> Graph {
  proved require is_final(ledger, events)
  claim identical(result.events, events) and identical(result.entries, ledger.resources)
  claim leaks.are_sound(result.standings, result.holders)

  trace: ProofOnly<[Event]> = proof_only(events)
  size = ledger.resources.size
  holders = List.filled_by(size, at => holders_of(ledger, trace, ResourceId(at)))
  standings = List.filled_by(size, at => standing_of(ledger, trace, ResourceId(at)))
  Graph { events, entries: ledger.resources, standings, holders }
}

fn holders_of(ledger: Ledger, events: ProofOnly<[Event]>, resource: ResourceId) -> List<Size> {
  proved require is_final(ledger, events) and ledger.has(:resource(resource))
  claim every upper in result { upper < ledger.resources.size }
  claim every upper, top in ledger.resources {
    result.has(upper)
      == history.holds_directly(events, top.acquired, ledger.resources[Int(resource)].acquired)
  } by {
    mirror.owners_agree(ledger, events, events.size, resource, :resource(ResourceId(upper)))
    ledger.holds_are_sound()
  }

  var holders = List<Size>()
  remaining = ledger.holds_on(resource)
  for done, hold in remaining {
    invariant every upper, top in ledger.resources {
      holders.has(upper)
        == (top.released is none
          and any nth in 0..done { remaining[nth].owner == :resource(ResourceId(upper)) })
    }

    if hold.owner is :resource(holder) and ledger.end_of(hold.owner) is none {
      holders.push(Int(holder))
    }
  }

  holders
}

fn standing_of(ledger: Ledger, events: ProofOnly<[Event]>, resource: ResourceId) -> Standing {
  proved require is_final(ledger, events) and ledger.has(:resource(resource))
  claim is_standing(result, ledger.resources[Int(resource)].acquired, events)

  proof mirror.holds_agree(ledger, events, events.size, resource)
  if ledger.end_of(:resource(resource)) is not none { return :released }
  is_scoped = ledger.holds_on(resource)
    .any(hold => hold.owner is :scope(_) and ledger.end_of(hold.owner) is none)
  if is_scoped { :in_open_scope } else { :unscoped }
}
