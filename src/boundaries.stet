// The bitmap that marks where each block ends, and the moves between children and parents.
//
// A segment numbers its entries in the order that they're stored. A profile is the parent of its
// jobs and certificates, and comes directly after them:
//
//     entry       0    1    2     3    4    5    6
//                 job  job  cert  Ana  Ben  job  Chloé
//     boundaries  0    0    0     1    1    0    1
import bitset { BitSet }
import bytes { Bytes }
import ./number_sets { is_ascending }

pub type Boundaries { pub readonly parents: BitSet, pub readonly entry_count: Size }

pub Boundaries is Bytes

pub fn Boundaries.new() -> Boundaries { Boundaries { parents: BitSet(), entry_count: 0 } }

// A child belongs to the first parent after it.
pub spec fn Boundaries.is_parent_of(self, parent: Size, child: Size) -> Bool {
  child < parent
    and @parents.has(parent)
    and every entry in child..parent { not @parents.has(entry) }
}

// Whether `listed` has all the parents and nothing else, in order.
pub spec fn Boundaries.has_parents(self, listed: [Size]) -> Bool {
  is_ascending(listed) and every entry: Size { @parents.has(entry) == listed.has(entry) }
}

// The entries end with a whole block, so no child is waiting for the next parent.
pub spec fn Boundaries.is_sealed(self) -> Bool {
  (@entry_count == 0 or @parents.has(@entry_count - 1)) and every entry: Size {
    if entry >= @entry_count { not @parents.has(entry) }
  }
}

pub fn Boundaries.add_block(edit self, child_count: Size) {
  proved require @is_sealed()
  claim @is_sealed() and @entry_count == old @entry_count + child_count + 1

  // The new parent gets just the new children, and no other parent gains or loses one.
  claim every parent: Size, child: Size {
    @is_parent_of(parent, child)
      == ((old self).is_parent_of(parent, child)
        or (parent == @entry_count - 1 and old @entry_count <= child < parent))
  }

  @parents.add(@entry_count + child_count)
  @entry_count += child_count + 1
}

pub spec fn Boundaries.has_child_in(self, parent: Size, children: BitSet) -> Bool {
  any child in 0..parent { children.has(child) and @is_parent_of(parent, child) }
}

pub fn Boundaries.parents_of(self, children: BitSet) -> BitSet {
  claim every parent: Size { result.has(parent) == @has_child_in(parent, children) }

  var found = BitSet(), block_start = 0
  while children.first_from(block_start) is some(child)
      and @parents.first_from(child) is some(parent) {
    invariant block_start == 0 or @parents.has(block_start - 1)
    invariant every other: Size {
      found.has(other) == (other < block_start and @has_child_in(other, children))
    }

    if child < parent { found.add(parent) }
    block_start = parent + 1  // One child is enough, so the rest of the block is skipped.
  }

  found
}

// Returns each parent once, in order. Unlike `parents_of` it makes no bitmap, so a short list is
// cheap even in a large segment.
pub fn Boundaries.list_parents(self, children: [Size]) -> List<Size> {
  proved require children.is_sorted()
  claim is_ascending(result)
  claim every parent: Size {
    result.has(parent) == any child in children { @is_parent_of(parent, child) }
  }

  var found = List<Size>()
  for at, child in children {
    invariant every parent: Size {
      found.has(parent) == any i in 0..at { @is_parent_of(parent, children[i]) }
    }

    if @parents.first_from(child) is some(parent) and child < parent and found.last() != parent {
      found.push(parent)
    }
  }

  found
}

pub fn Boundaries.children_of(self, parents: BitSet) -> BitSet {
  claim every child: Size {
    result.has(child) == any parent: Size { parents.has(parent) and @is_parent_of(parent, child) }
  }

  var found = BitSet()
  listed = parents.list()
  for at, parent in listed {
    invariant every child: Size {
      found.has(child) == any i in 0..at { @is_parent_of(listed[i], child) }
    }

    @add_children(parent, edit found)
  }

  found
}

fn Boundaries.add_children(self, parent: Size, edit found: BitSet) {
  claim every child: Size {
    found.has(child) == ((old found).has(child) or @is_parent_of(parent, child))
  }

  if @parents.has(parent) { _ = found.add_range(@block_start(parent), parent) }
}

// Returns the first entry of the block that `parent` ends.
pub fn Boundaries.block_start(self, parent: Size) -> Size {
  claim result <= parent
  claim if @parents.has(parent) {
    every child: Size { @is_parent_of(parent, child) == (result <= child < parent) }
  }

  var start = parent
  while start > 0 and not @parents.has(start - 1) { start -= 1 }
  start
}
