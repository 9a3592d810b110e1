import bitset { BitSet }
import system { FakeDisk }
import ./fixtures { ana, ben, chloe, parsed }

with Fs, Disk, FileInfo, FileControl = FakeDisk.new()

fn write_segment(number: Size, lines: [Str]) -> Extent {
  var writer = Writer.create(".", number)
  for line in lines { writer.add(parsed(line)) }
  writer.finish()
}

test "a segment gives back its profiles and their boundaries" {
  segment = Segment.open(".", 1, write_segment(1, [ana, ben, chloe]))
  var ids = segment.ids(), blocks = segment.blocks()
  expect blocks.profile_at(try ids.find("ben")) == parsed(ben)
  expect ids.find("bea") is none
  expect segment.boundaries().parents.list() == [3, 7, 9]
}

test "a range of terms is read with its lists" {
  segment = Segment.open(".", 1, write_segment(1, [ana, ben, chloe]))
  everything = BitSet().complement(10)
  var seen = List<Text>()
  for (term, list) in segment.terms_in(TermRange { first: "length=00056", end: "length=00070" }) {
    seen.push("{term} {term_list.listed_among([list], everything).list()}")
  }

  expect seen == ["length=00056 [0]", "length=00058 [5]", "length=00062 [4]"]
}

test "verify notices an index that was built from other profiles" {
  var writer = Writer.create(".", 1), other = Indexer()
  writer.add(parsed(ana))
  other.add(parsed(each(ana.replace("Palma", "Genoa"), Text(chloe))))
  writer.index = other
  expect Segment.open(".", 1, writer.finish()).verify() fails extents.Damaged { .. }
}

test "another segment of the same shape isn't mistaken for this one" {
  footer = write_segment(1, [ana])
  _ = write_segment(2, [ana.replace("Palma", "Genoa")])
  expect Segment.open(".", 2, footer) fails extents.Damaged { path: "./000002.segment", .. }
}
