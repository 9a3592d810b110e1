// Decides which segments to merge, so that a store keeps few files and little dead weight.
import ./manifest { Listing }

// How many segments of about the same size are merged into one.
pub type Width = Int where it >= 2

// Returns the segments to merge next, or nothing if the store is in good shape.
pub fn next_merge(segments: [Listing], width: Width) -> List<Listing>? {
  tiers = segments.group_by(listing => tier_of(listing.live_count(), width))
  for _, peers in tiers {
    if peers.size >= width { return peers }
  }

  mostly_deleted =
    try segments.first_where(listing => listing.deleted.count() > listing.live_count())
  [mostly_deleted]
}

// Each tier's segments are `width` times the size of the last's, so a profile is rewritten only a
// logarithmic number of times as the store grows.
fn tier_of(profile_count: Size, width: Width) -> Int {
  var tier = 0, left = profile_count
  while left >= width {
    left /= width
    tier += 1
  }

  tier
}
