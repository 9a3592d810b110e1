// A store as one commit left it. Its files are held open, so later changes don't affect it.
import io
import ./contents { Contents }
import ./extents { Damaged }
import ./manifest { Listing }
import ./profile { Profile }
import ./segment { BlockReader, Segment }

pub type Part { pub readonly listing: Listing, pub readonly segment: Segment }
  claim @segment.number == @listing.number

pub type Snapshot { pub readonly parts: List<Part> }

pub spec fn Snapshot.holds(self, contents: Contents, profile: Profile) -> Bool {
  any part in @parts { contents.has_live_row(part.listing, profile) }
}

// Readers take no lock. If a writer removes a segment before it's opened, there's a newer manifest
// to start again from.
pub fn Snapshot.open(folder: io.Folder) -> Snapshot {
  // It never mixes the segments or the deletions of two commits.
  claim if succeeds {
    any manifest.load(from) returned found {
      from == folder and result.parts.map(part => part.listing) == found.segments
    }
  }

  claim never uses files except [files.read]

  loop {
    seen = manifest.load(folder)
    return Snapshot.of(folder, seen.segments) catch Damaged(damage) {
      newer = manifest.load(folder)
      if seen.segments.all(listing => newer.lists(listing.number)) { fail damage }
      continue
    }
  }
}

pub fn Snapshot.of(folder: io.Folder, listings: [Listing]) -> Snapshot {
  claim if succeeds { result.parts.map(part => part.listing) == listings }
  claim every contents: Contents, profile: Profile {
    if succeeds {
      result.holds(contents, profile)
        == any listing in listings { contents.has_live_row(listing, profile) }
    }
  }

  Snapshot {
    parts: listings.map(listing => Part { listing, segment: open_segment(folder, listing) }),
  }
}

pub fn open_segment(folder: io.Folder, listing: Listing) -> Segment {
  claim if succeeds { result.number == listing.number }

  Segment.open(folder, listing.number, listing.footer) catch io.Error { reason: :missing, .. } {
    path = folder.name_of(manifest.segment_name(listing.number))
    fail Damaged { path, problem: "it's missing" }
  }
}

pub fn Snapshot.get(self, id: Str) -> Profile? {
  claim every contents: Contents {
    if succeeds and contents.rows_read_back() {
      match result {
        some(found) => found.id == id and @holds(contents, found)
        none => every profile: Profile {
          if @holds(contents, profile) { profile.id != id }
        }
      }
    }
  }

  (at, row) = try @locate(id)
  var blocks = @parts[at].segment.blocks()
  blocks.profile_at(row)
}

// Returns the position of the part that has this id's live profile, and its row there.
pub fn Snapshot.locate(self, id: Str) -> (Size, Size)? {
  claim if succeeds and result is some((at, _)) { at < @parts.size }
  claim every contents: Contents {
    if succeeds and contents.rows_read_back() {
      match result {
        some((at, row)) =>
          contents.live_at(@parts[at].listing, row) is some(found) and found.id == id
        none => every profile: Profile {
          if @holds(contents, profile) { profile.id != id }
        }
      }
    }
  }

  for at, part in @parts {
    invariant every contents: Contents, profile: Profile {
      if contents.rows_read_back() and profile.id == id {
        every i in 0..at { not contents.has_live_row(@parts[i].listing, profile) }
      }
    }

    for row in part.segment.rows_with([Text(id)]) {
      if part.listing.is_live(row) { return (at, row) }
    }
  }

  none
}

// Visits the live profiles in the order of their ids.
pub fn Snapshot.each_profile<E>(self, visit: fn(take Profile) fails E) {
  var live = @live_profiles()
  while live.next() is some(profile) { visit(profile) }
}

// Reads the live profiles in the order of their ids, and holds one from each segment at a time.
pub type LiveProfiles { heads: List<Head> }

data Head { profile: Profile, rest: Scan }

pub spec fn LiveProfiles.has_left(self, contents: Contents, profile: Profile) -> Bool {
  any head in @heads {
    head.profile == profile or head.rest.has_left(contents, profile)
  }
}

pub fn Snapshot.live_profiles(self) -> LiveProfiles {
  claim every contents: Contents, profile: Profile {
    if succeeds and contents.rows_read_back() {
      result.has_left(contents, profile) == @holds(contents, profile)
    }
  }

  var live = LiveProfiles { heads: [] }
  for at, part in @parts {
    invariant every contents: Contents, profile: Profile {
      if contents.rows_read_back() {
        live.has_left(contents, profile)
          == any i in 0..at { contents.has_live_row(@parts[i].listing, profile) }
      }
    }

    live.add(Scan { listing: part.listing, blocks: part.segment.blocks() })
  }

  live
}

pub fn LiveProfiles.next(edit self) -> Profile? {
  claim every contents: Contents, other: Profile {
    if succeeds and contents.rows_read_back() {
      (old self).has_left(contents, other)
        == (result is some(next) and (other == next or @has_left(contents, other)))
    }
  }

  least = try @heads.find_min_by(head => head.profile.id[..])
  Head { profile, rest } = @heads.swap_remove(least)
  @add(rest)
  profile
}

fn LiveProfiles.add(edit self, take scan: Scan) {
  claim every contents: Contents, other: Profile {
    if succeeds and contents.rows_read_back() {
      @has_left(contents, other)
        == ((old self).has_left(contents, other) or scan.has_left(contents, other))
    }
  }

  if scan.next() is some(profile) { @heads.push(Head { profile, rest: scan }) }
}

pub data NeedsMerge { folder: Text }

// Verifies each segment, and that no profile has two live versions. Returns how many are live.
// It only asks for a merge if it has found no damage.
pub fn verify(folder: io.Folder) -> Size {
  store = Snapshot.open(folder)
  indexes = store.parts.map(part => part.segment.verify())

  var previous_id = "", count = 0
  store.each_profile(profile => {
    if profile.id == previous_id {
      fail Damaged { path: folder.name, problem: "it has two versions of {profile.id}" }
    }

    previous_id = profile.id
    count += 1
  })

  if indexes.has(:outdated) { fail NeedsMerge { folder: folder.name } }
  count
}

type Scan { listing: read Listing, blocks: BlockReader, row: Size = 0 }
  claim @blocks.number == @listing.number

spec fn Scan.has_left(self, contents: Contents, profile: Profile) -> Bool {
  any row: Size { row >= @row and contents.live_at(@listing, row) == profile }
}

fn Scan.next(edit self) -> Profile? {
  claim every contents: Contents, other: Profile {
    if succeeds and contents.rows_read_back() {
      (old self).has_left(contents, other)
        == (result is some(next) and (other == next or @has_left(contents, other)))
    }
  }

  while @listing.deleted.has(@row) { @row += 1 }
  if @row >= @listing.row_count { return none }
  @row += 1
  @blocks.profile_at(@row - 1)
}
