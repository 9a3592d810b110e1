import bitset { BitSet }
import ./fixtures { ana, ben, chloe, parsed }

test "each term lists the entries that have it" {
  var indexer = Indexer()
  for line in [ana, ben, chloe] { indexer.add(parsed(line)) }
  expect indexer.blocks.parents.list() == [3, 7, 9]

  lists = indexer.into_term_lists()
  expect lists.map(pair => pair.0).is_sorted()

  everything = BitSet().complement(10)
  entries =
    Map.of(lists, ((term, list)) => (term, term_list.listed_among([list], everything).list()))
  expect entries["entry=job"] == [0, 1, 4, 5, 6]
  expect entries["entry=certificate"] == [2, 8]
  expect entries["role=chief engineer"] == [0, 4, 6]
  expect entries["length=00058"] == [5]
  expect entries["expires=never"] == [8]
  expect entries["language=english"] == [3, 7]
  expect entries["name=chloe moreau"] == [9]
}
