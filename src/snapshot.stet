// A store as one commit left it. Its files are held open, so later changes don't affect it.
import io
import ./extents { Damaged }
import ./manifest { Listing }
import ./profile { Profile }
import ./segment { BlockReader, Segment }

pub data Part { listing: Listing, segment: Segment }

pub type Snapshot { pub readonly parts: List<Part> }

// Readers take no lock. If a writer removes a segment before it's opened, there's a newer manifest
// to start again from.
pub fn Snapshot.open(folder: Path) -> Snapshot {
  loop {
    seen = manifest.load(folder)
    return Snapshot.of(folder, seen.segments) catch Damaged(damage) {
      newer = manifest.load(folder)
      if seen.segments.all(listing => newer.lists(listing.number)) { fail damage }
      continue
    }
  }
}

pub fn Snapshot.of(folder: Path, listings: [Listing]) -> Snapshot {
  Snapshot {
    parts: listings.map(listing => Part { listing, segment: open_segment(folder, listing) }),
  }
}

pub fn open_segment(folder: Path, listing: Listing) -> Segment {
  Segment.open(folder, listing.number, listing.footer) catch io.Error { reason: :missing, .. } {
    path = manifest.segment_path(folder, listing.number)
    fail Damaged { path: path.display(), problem: "it's missing" }
  }
}

pub fn Snapshot.get(self, id: Str) -> Profile? {
  for part in @parts {
    var blocks = part.segment.blocks()
    for row in part.segment.rows_with([Text(id)]) {
      if part.listing.is_live(row) { return blocks.profile_at(row) }
    }
  }

  none
}

// Visits the live profiles in the order of their ids.
pub fn Snapshot.each_profile<E>(self, visit: fn(take Profile) fails E) {
  var live = @live_profiles()
  while live.next() is some(profile) { visit(profile) }
}

// Reads the live profiles in the order of their ids, and holds one from each segment at a time.
pub type LiveProfiles { heads: List<Head> }

data Head { profile: Profile, rest: Scan }

pub fn Snapshot.live_profiles(self) -> LiveProfiles {
  var live = LiveProfiles { heads: [] }
  for part in @parts {
    live.add(Scan { listing: part.listing, blocks: part.segment.blocks() })
  }

  live
}

pub fn LiveProfiles.next(edit self) -> Profile? {
  least = try @heads.find_min_by(head => head.profile.id[..])
  Head { profile, rest } = @heads.swap_remove(least)
  @add(rest)
  profile
}

fn LiveProfiles.add(edit self, take scan: Scan) {
  if scan.next() is some(profile) { @heads.push(Head { profile, rest: scan }) }
}

// Verifies each segment, and that no profile has two live versions. Returns how many are live.
pub fn verify(folder: Path) -> Size {
  store = Snapshot.open(folder)
  for part in store.parts { part.segment.verify() }

  var previous_id = "", count = 0
  store.each_profile(profile => {
    if profile.id == previous_id {
      fail Damaged { path: folder.display(), problem: "it has two versions of {profile.id}" }
    }

    previous_id = profile.id
    count += 1
  })

  count
}

type Scan { listing: read Listing, blocks: BlockReader, row: Size = 0 }

fn Scan.next(edit self) -> Profile? {
  while @listing.deleted.has(@row) { @row += 1 }
  if @row == @listing.row_count { return none }
  @row += 1
  @blocks.profile_at(@row - 1)
}
