// What the list of creatures shows of the saves, apart from the stars.
import ../series
import ../solver
import ./own_stretches { Entry }
import ./rounds

// `under_way` has the ids of the set and own stretches that have a round to go on with.
pub data Listing { own: List<Entry>, under_way: List<Text> }

pub fn Listing.new() -> Listing {
  // It would be slow with many own stretches.
  claim solver.shortest_route never called

  own = own_stretches.entries()
  set_ids = series.all
    .filter(stretch => rounds.of(stretch).is_under_way())
    .filter_map(stretch => stretch.id())
  own_ids = own.filter(entry => entry.is_under_way()).map(entry => entry.id)
  Listing { own, under_way: set_ids + own_ids }
}
