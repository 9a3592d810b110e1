// The words in which claims say what a store holds. None of this runs.
//
// A proof can't look inside a file. So a claim is about any `Contents` that agrees with what was
// written and read, and tests show that a segment reads back what it was given.
import ./entries { Entry, are_lists_in, entries_of, marks_parents }
import ./manifest { Listing, Manifest }
import ./number_sets { bit_counts_are_right }
import ./profile { Profile }
import ./segment { BlockReader, Segment, Writer }

// For each segment's number, the profiles in its rows.
pub spec data Contents { segments: List<List<Profile>> }

pub spec fn Contents.rows(self, number: Size) -> [Profile] { @segments.get(number) else [] }

pub spec fn Contents.entries(self, number: Size) -> [Entry] { entries_of(@rows(number)) }

pub spec fn Contents.has_id_in(self, number: Size, row: Size, ids: [Text]) -> Bool {
  @rows(number).get(row) is some(profile) and ids.has(profile.id)
}

// Every block that has been read, and every id that has been looked up, agreed with these contents.
pub spec fn Contents.rows_read_back(self) -> Bool {
  (every BlockReader.profile_at(reader, row) returned profile {
    @rows(reader.number).get(row) == profile
  })
    and every Segment.rows_with(source, ids) returned found {
      every row: Size { found.has(row) == @has_id_in(source.number, row, ids) }
    }
}

// So did every segment that has been written.
pub spec fn Contents.match_files(self) -> Bool {
  @rows_read_back()
    and every Writer.finish(writer) returned _ { @rows(writer.number) == writer.profiles }
}

// Every bitmap and term list that has been read is what an Indexer makes of these contents, and
// their bits have been counted right.
pub spec fn Contents.index_reads_back(self) -> Bool {
  bit_counts_are_right()
    and (every Segment.boundaries(source) returned blocks {
      marks_parents(blocks, @entries(source.number))
    })
    and every Segment.terms_in(source, range) returned lists {
      are_lists_in(range, lists, @entries(source.number))
    }
}

// Each segment's rows are in the order of their ids, and every id's position agreed with that.
pub spec fn Contents.order_reads_back(self) -> Bool {
  (every number: Size { have_ascending_ids(@rows(number)) })
    and every Segment.rows_through(source, id) returned count {
      every row, profile in @rows(source.number) { (row < count) == (profile.id <= id) }
    }
}

pub spec fn have_ascending_ids(profiles: [Profile]) -> Bool {
  opaque
  every j in 0..profiles.size {
    every i in 0..j { profiles[i].id < profiles[j].id }
  }
}

pub spec fn Contents.all_reads_back(self) -> Bool {
  @rows_read_back() and @index_reads_back() and @order_reads_back()
}

// The profile in this row, unless the row is deleted.
pub spec fn Contents.live_at(self, listing: Listing, row: Size) -> Profile? {
  if listing.is_live(row) { @rows(listing.number).get(row) } else { none }
}

pub spec fn Contents.has_live_row(self, listing: Listing, profile: Profile) -> Bool {
  any row: Size { @live_at(listing, row) == profile }
}

// Whether the store that has this manifest has exactly this profile.
pub spec fn Contents.is_live(self, store: Manifest, profile: Profile) -> Bool {
  any number: Size, row: Size {
    store.is_live(number, row) and @rows(number).get(row) == profile
  }
}

// No two live rows have the same id, even if they're alike in all else.
pub spec fn Contents.has_unique_ids(self, store: Manifest) -> Bool {
  every number: Size, row: Size, other_number: Size, other_row: Size {
    if store.is_live(number, row)
        and store.is_live(other_number, other_row)
        and @rows(number).get(row) is some(profile)
        and @rows(other_number).get(other_row) is some(other)
        and profile.id == other.id {
      number == other_number and row == other_row
    }
  }
}
