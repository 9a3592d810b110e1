// A store as one commit left it. Its files are held open, so later changes don't affect it.
import io
import ./extents { Damaged }
import ./manifest { Listing }
import ./profile { Profile }
import ./segment { BlockReader, Segment }

pub data Part { listing: Listing, segment: Segment }

pub type Snapshot { pub readonly parts: List<Part> }

// Readers take no lock. If a writer removes a segment before it's opened, there's a newer manifest
// to start again from.
pub fn Snapshot.open(folder: Path) -> Snapshot {
  loop {
    seen = manifest.load(folder)
    return Snapshot.of(folder, seen.segments) catch Damaged(damage) {
      newer = manifest.load(folder)
      if seen.segments.all(listing => newer.lists(listing.number)) { fail damage }
      continue
    }
  }
}

pub fn Snapshot.of(folder: Path, listings: [Listing]) -> Snapshot {
  Snapshot {
    parts: listings.map(listing => Part { listing, segment: open_segment(folder, listing) }),
  }
}

pub fn open_segment(folder: Path, listing: Listing) -> Segment {
  path = manifest.segment_path(folder, listing.number)
  Segment.open(path, listing.footer) catch io.Error { reason: :missing, .. } {
    fail Damaged { path: path.display(), problem: "it's missing" }
  }
}

pub fn Snapshot.get(self, id: Str) -> Profile? {
  for part in @parts {
    var ids = part.segment.ids(), blocks = part.segment.blocks()
    if ids.find(id) is some(row) and not part.listing.deleted.has(row) {
      return blocks.profile_at(row)
    }
  }

  none
}

// Visits the live profiles in the order of their ids, and holds one from each segment at a time.
pub fn Snapshot.each_profile<E>(self, visit: fn(take Profile) fails E) {
  var scans = @parts.map(part => Scan { listing: part.listing, blocks: part.segment.blocks() })
  var heads = List<(Profile, Size)>()
  for source, edit scan in scans {
    if scan.next() is some(profile) { heads.push((profile, source)) }
  }

  while heads.find_min_by(head => head.0.id[..]) is some(least) {
    (profile, source) = heads.swap_remove(least)
    visit(profile)
    if scans[source].next() is some(next) { heads.push((next, source)) }
  }
}

// Verifies each segment, and that no profile has two live versions. Returns how many are live.
pub fn verify(folder: Path) -> Size {
  store = Snapshot.open(folder)
  for part in store.parts { part.segment.verify() }

  var previous_id = "", count = 0
  store.each_profile(profile => {
    if profile.id == previous_id {
      fail Damaged { path: folder.display(), problem: "it has two versions of {profile.id}" }
    }

    previous_id = profile.id
    count += 1
  })

  count
}

type Scan { listing: read Listing, blocks: BlockReader, row: Size = 0 }

fn Scan.next(edit self) -> Profile? {
  while @listing.deleted.has(@row) { @row += 1 }
  if @row == @listing.row_count { return none }
  @row += 1
  @blocks.profile_at(@row - 1)
}
