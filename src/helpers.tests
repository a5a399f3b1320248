// What the tests of the planner, the legs and the crew search share.
import ./planner { plan }
import ../trek { Positive, Trek }

// Returns the porters and the animals on each stretch.
pub fn crews(trip: Trek, clients: Positive) -> List<(Int, Int)> {
  plan(trip, clients).map(each => (each.stage.party.porters, each.stage.party.animals))
}
