import bitset { BitSet }
import system { FakeDisk }
import ./fixtures { ana, ben, chloe, db, parsed, three_profiles }
import ./odd_profiles
import ./profile { Certificate }
import ./samples

with Fs, Disk, FileInfo, FileControl = FakeDisk.new()

fn write_segment(number: Size, profiles: [Profile]) -> Extent {
  var writer = Writer.create(db(), number)
  for profile in profiles { writer.add(profile) }
  writer.finish()
}

pub fn segment_of(profiles: [Profile]) -> Segment {
  Segment.open(db(), 1, write_segment(1, profiles))
}

test "a segment gives back its profiles and their boundaries" {
  segment = segment_of(three_profiles())
  var ids = segment.ids(), blocks = segment.blocks()
  expect blocks.profile_at(try ids.find("ben")) == parsed(ben)
  expect ids.find("bea") is none
  expect segment.boundaries().parents.list() == [3, 7, 9]
}

// The odd profiles, among enough others to fill several pages of ids, of blocks and of terms.
fn many_profiles(version: Int) -> List<Profile> {
  plain = List.filled_by(300, number => {
    made_up = samples.make_up(version, number)
    Profile { ..made_up, id: made_up.id.repeat(1 + number % 30) }
  })

  odd_profiles.mixed_with(plain, version)
}

// The claims suppose this, as `Contents.rows_read_back`.
test "each row reads back as it was written, and is found by its id alone" {
  profiles = many_profiles(each(0..3))
  segment = segment_of(profiles)
  expect segment.footer.ids.pages.size > 1

  var blocks = segment.blocks()
  for row, profile in profiles { expect blocks.profile_at(row) == profile }

  var ids = List<Text>()
  for profile in profiles {
    ids.append([Text(profile.id.first_bytes(1)), Text(profile.id), "{profile.id}!"])
  }

  for asked in [ids, ids.reversed()] {
    expect segment.rows_with(asked)
      == asked.filter_map(id => profiles.find_where(profile => profile.id == id))
  }
}

// The claims suppose this, as `Contents.order_reads_back`.
test "any id falls just after the rows with that id or an earlier one" {
  profiles = many_profiles(each(0..3))
  segment = segment_of(profiles)
  var ids: List<Text> = ["", "\u{10ffff}"]
  for profile in profiles {
    ids.append([Text(profile.id.first_bytes(1)), Text(profile.id), "{profile.id}!"])
  }

  for id in ids {
    expect segment.rows_through(id) == profiles.count(profile => profile.id <= id)
  }
}

// The claims suppose this, as `Contents.index_reads_back`.
test "the bitmap and each range of terms read back as they were indexed" {
  profiles = many_profiles(each(0..3))
  segment = segment_of(profiles)
  expect segment.footer.terms.pages.size > 1

  var index = Indexer()
  for profile in profiles { index.add(profile) }
  expect segment.boundaries() == index.blocks

  // These start and end on each page's edge, just past it, and outside all of the pages.
  var edges: List<Text> = ["", "~"]
  for page in segment.footer.terms.pages { edges.append([page.first_key, "{page.first_key}!"]) }

  indexed = index.into_term_lists()
  for first in edges {
    for end in edges {
      expect segment.terms_in(TermRange { first, end })
        == indexed.filter(pair => first <= pair.0 < end)
    }
  }

  for pair in indexed { expect segment.terms_in(TermRange.only(pair.0)) == [pair] }
}

test "a range of terms is read with its lists" {
  segment = segment_of(three_profiles())
  everything = BitSet().complement(10)
  var seen = List<Text>()
  for (term, list) in segment.terms_in(TermRange { first: "length=00056", end: "length=00070" }) {
    seen.push("{term} {term_list.listed_among([list], everything).list()}")
  }

  expect seen == ["length=00056 [0]", "length=00058 [5]", "length=00062 [4]"]
}

fn ana_indexed_as(number: Size, line: Str) -> Segment {
  var writer = Writer.create(db(), number), other = Indexer()
  writer.add(parsed(ana))
  other.add(parsed(line))
  writer.index = other
  Segment.open(db(), number, writer.finish())
}

test "verify notices an index that was built from other profiles" {
  expect ana_indexed_as(1, ana).verify() == :current
  expect ana_indexed_as(2, chloe).verify() fails extents.Damaged { .. }

  // These have another term, one more, and one fewer.
  (from, to) = each(("Palma", "Genoa"), (`"English"`, `"English","Zulu"`), (`,"English"`, ""))
  expect ana_indexed_as(3, ana.replace(from, to)).verify() == :outdated
}

test "verify reads every page of terms, even once it knows that they're outdated" {
  profiles = many_profiles(0)
  var writer = Writer.create(db(), 1), other = Indexer()
  for profile in profiles {
    writer.add(profile)
    other.add(Profile {
      ..profile,
      certificates: profile.certificates.map(held => { Certificate { ..held, expires: none } }),
    })
  }

  writer.index = other
  segment = Segment.open(db(), 1, writer.finish())
  expect segment.footer.terms.pages.size > 1
  expect segment.verify() == :outdated

  last_page = try segment.footer.terms.pages.last()
  io.open_to_write("db/000001.segment").write_at(last_page.extent.at, "damage")
  expect segment.verify() fails extents.Damaged { problem: "a checksum doesn't match", .. }
}

test "another segment of the same shape isn't mistaken for this one" {
  footer = write_segment(1, [parsed(ana)])
  _ = write_segment(2, [parsed(ana.replace("Palma", "Genoa"))])
  expect Segment.open(db(), 2, footer) fails extents.Damaged { path: "db/000002.segment", .. }
}
