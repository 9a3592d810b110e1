// The words in which claims say what a store holds. None of this runs.
//
// A proof can't look inside a file. So a claim is about any `Contents` that agrees with what was
// written and read, and tests show that a segment reads back what it was given.
import ./manifest { Listing }
import ./profile { Profile }
import ./segment { BlockReader, Segment }

// For each segment's number, the profiles in its rows.
pub spec data Contents { segments: List<List<Profile>> }

pub spec fn Contents.rows(self, number: Size) -> [Profile] { @segments.get(number) else [] }

// Every block that has been read, and every id that has been looked up, agreed with these contents.
pub spec fn Contents.rows_read_back(self) -> Bool {
  (every BlockReader.profile_at(reader, row) returned profile {
    @rows(reader.number).get(row) == profile
  })
    and every Segment.rows_with(source, ids) returned found {
      every row: Size {
        found.has(row) == (@rows(source.number).get(row) is some(profile) and ids.has(profile.id))
      }
    }
}

// The profile in this row, unless the row is deleted.
pub spec fn Contents.live_at(self, listing: Listing, row: Size) -> Profile? {
  if listing.is_live(row) { @rows(listing.number).get(row) } else { none }
}

pub spec fn Contents.has_live_row(self, listing: Listing, profile: Profile) -> Bool {
  any row: Size { @live_at(listing, row) == profile }
}

pub spec fn Contents.is_live(self, listings: [Listing], profile: Profile) -> Bool {
  any listing in listings { @has_live_row(listing, profile) }
}
