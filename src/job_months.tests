import system { FakeDisk }
import ./fixtures { three_profiles }
import ./odd_profiles
import ./profile { Profile }
import ./samples
import ./segment { segment_of }

with Fs, Disk, FileInfo, FileControl = FakeDisk.new()

fn stored(profiles: [Profile]) -> (JobMonths, Boundaries) {
  source = segment_of(profiles)
  blocks = source.boundaries()
  (JobMonths.load(source, blocks), blocks)
}

test "a sum has just the chosen jobs of one profile" {
  (months, blocks) = stored(three_profiles())
  expect months.by_entry == [30, 24, 0, 0, 20, 12, 1, 0, 0, 0]

  as_chief_engineer = BitSet.of([0, 4, 6])
  expect blocks.parents.list().map(parent => months.add_up(as_chief_engineer, parent, blocks))
    == [30, 21, 0]
}

// These have both sparse and dense term lists.
test "a whole career adds up exactly, however long it is" (version: u8) {
  plain = List.filled_by(20, number => samples.make_up(version, number))
  profiles = odd_profiles.mixed_with(plain, version)
  (months, blocks) = stored(profiles)
  everything = BitSet().complement(blocks.entry_count)
  for row, parent in blocks.parents.list() {
    expect months.add_up(everything, parent, blocks)
      == profiles[row].jobs.sum(job => Int(job.months))
  }
}
