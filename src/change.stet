// Changes a store, all or nothing.
//
// A change writes new segments that nothing refers to yet, and marks the blocks that they replace
// in its own copy of the manifest. Saving that copy makes all of it visible at once.
import file_trees
import io
import ./contents { Contents }
import ./folders { NoStore }
import ./manifest { Listing, Manifest, segment_name }
import ./merge_policy
import ./profile { Profile }
import ./scratch
import ./segment
import ./snapshot { Snapshot }

pub data Tuning {
  flush_entries: Size = 1_000_000,  // how many entries wait in memory before they become a segment
  merge_width: merge_policy.Width = 8,
}

pub type Change {
  folder: read io.Folder,
  tuning: Tuning,
  draft: Manifest,
  waiting: Map<Text, Profile> = Map(),
  waiting_entries: Size = 0,
  must_erase: Bool = false,  // whether the change fails unless the old segments are gone for good
}
  claim every id, profile in @waiting { profile.id == id }

// Whether the store would have exactly this profile, if the change were committed now.
pub spec fn Change.holds(self, contents: Contents, profile: Profile) -> Bool {
  if @waiting.get(profile.id) is some(latest) {
    latest == profile
  } else {
    contents.is_live(@draft, profile)
  }
}

pub spec fn Change.holds_same_as(self, earlier: Change) -> Bool {
  every contents: Contents, profile: Profile {
    if contents.match_files() {
      @holds(contents, profile) == earlier.holds(contents, profile)
    }
  }
}

pub spec fn Change.keeps_ids_unique(self, earlier: Change) -> Bool {
  every contents: Contents {
    if contents.match_files() and contents.has_unique_ids(earlier.draft) {
      contents.has_unique_ids(@draft)
    }
  }
}

pub data FolderInUse { folder: Text }

// Creates an empty store, or leaves the one that's there. A folder with other files is refused.
pub fn init(folder: io.Folder) {
  claim before manifest.save(_, saved) {
    (last manifest.load(folder) returned found and identical(saved, found))
      or (manifest.load(folder) failed NoStore and saved.segments.is_empty())
  }

  _lock = folder.lock()
  current = manifest.load(folder) catch NoStore(_) {
    if not folder.list_names().all(name => file_trees.is_unfinished(name)) {
      fail FolderInUse { folder: folder.name }
    }

    Manifest()
  }

  // An earlier run may have been killed before its save was durable.
  manifest.save(folder, current)
}

// Waits for other writers, and commits what `work` does unless that fails.
pub fn apply<E>(folder: io.Folder, tuning: Tuning = Tuning {}, work: fn(edit Change) fails E) {
  // Nothing removes a segment that the store's manifest lists. A save that fails may have happened
  // anyway, so nothing is removed after one.
  claim before remove_segment(_, number) {
    if manifest.save called {
      last manifest.save(folder, saved) returned _ and not saved.lists(number)
    } else {
      last manifest.load(folder) returned found and not found.lists(number)
    }
  }

  // Nor is anything removed on the word of a manifest whose own segments aren't all there.
  claim before remove_segment(_, _) {
    last manifest.load(folder) returned found
      and any Snapshot.of(from, listings) returned _ {
        from == folder and listings == found.segments
      }
  }

  // There's one commit, however many segments the change writes.
  claim manifest.save.calls.size <= 1
  claim if succeeds { manifest.save(folder: folder) returned _ }
  claim before manifest.save(_, saved) {
    any Change.settle(settled) returned _ { identical(saved, settled.draft) }
  }

  // A writer waits for its turn before it reads the manifest.
  claim before manifest.load(_) { io.Folder.lock(folder, shared: false) returned _ }

  _lock = folder.lock()
  var change = Change { folder, tuning, draft: manifest.load(folder) }

  // This fails if the manifest doesn't fit the files. What it omits may then be the only copy.
  _ = Snapshot.of(folder, change.draft.segments)
  first_new = change.draft.next_number
  remove_uncommitted(folder, first_new)
  scratch.remove_name(folder)
  {
    work(edit change)
    change.settle()
  } catch e {
    remove_uncommitted(folder, first_new) catch leftover { warn_of(leftover) }
    fail e
  }

  commit(folder, change.draft, change.must_erase)
}

// Replaces the whole block of any profile that has this id.
pub fn Change.put(edit self, take profile: Profile) {
  claim every contents: Contents, other: Profile {
    if succeeds and contents.match_files() {
      @holds(contents, other)
        == if other.id == profile.id { other == profile } else { (old self).holds(contents, other) }
    }
  }

  claim if succeeds { @keeps_ids_unique(old self) }

  @waiting_entries += profile.jobs.size + profile.certificates.size + 1
  id: Text = profile.id
  @waiting[id] = profile
  if @waiting_entries >= @tuning.flush_entries { @flush() }
}

// Returns how many profiles were deleted.
pub fn Change.delete(edit self, ids: [Text]) -> Size {
  claim every contents: Contents, other: Profile {
    if succeeds and contents.match_files() {
      @holds(contents, other) == ((old self).holds(contents, other) and not ids.has(other.id))
    }
  }

  claim if succeeds { @keeps_ids_unique(old self) }

  @flush()
  @delete_blocks(ids.sorted())
}

// Rewrites the store as one segment, and erases the deleted blocks.
pub fn Change.merge_all(edit self) {
  claim if succeeds { @holds_same_as(old self) and @keeps_ids_unique(old self) }

  @flush()
  if not @draft.segments.is_empty() { @merge(@draft.segments) }
  @must_erase = true
}

// Writes what's waiting, and makes the merges that are due, so that the draft can be committed.
fn Change.settle(edit self) {
  claim if succeeds { @waiting.is_empty() }
  claim if succeeds { @holds_same_as(old self) and @keeps_ids_unique(old self) }

  @flush()
  while merge_policy.next_merge(@draft.segments, @tuning.merge_width) is some(sources) {
    invariant @holds_same_as(old self) and @keeps_ids_unique(old self)

    @merge(sources)
  }
}

// Whole profiles move, and are indexed afresh, so no entry number is carried over.
fn Change.merge(edit self, sources: [Listing]) {
  claim if succeeds { @holds_same_as(old self) and @keeps_ids_unique(old self) }

  numbers = sources.map(source => source.number)
  merged = Snapshot.of(@folder, @draft.drop_segments(numbers))
  prove every contents: Contents, profile: Profile {
    merged.holds(contents, profile) == any number: Size, row: Size {
      numbers.has(number)
        and (old @draft).is_live(number, row)
        and contents.rows(number).get(row) == profile
    }
  }

  prove every contents: Contents, profile: Profile {
    contents.is_live(old @draft, profile)
      == (contents.is_live(@draft, profile) or merged.holds(contents, profile))
  }

  prove every contents: Contents {
    if contents.has_unique_ids(old @draft) { contents.has_unique_ids(@draft) }
  }

  prove every contents: Contents, kept: Profile, moved: Profile {
    if contents.has_unique_ids(old @draft)
        and contents.is_live(@draft, kept)
        and merged.holds(contents, moved) {
      kept.id != moved.id
    }
  }

  @add_segment(copy_live_profiles(merged, @folder, @draft.next_number))
}

fn copy_live_profiles(source: Snapshot, folder: io.Folder, number: Size) -> segment.Writer {
  claim if succeeds { result.number == number }
  claim every contents: Contents, profile: Profile {
    if succeeds and contents.rows_read_back() {
      result.profiles.has(profile) == source.holds(contents, profile)
    }
  }

  var writer = segment.Writer.create(folder, number), live = source.live_profiles()
  while live.next() is some(next) {
    invariant every contents: Contents, profile: Profile {
      if contents.rows_read_back() {
        source.holds(contents, profile)
          == (writer.profiles.has(profile) or live.has_left(contents, profile))
      }
    }

    writer.add(next)
  }

  writer
}

fn Change.flush(edit self) {
  claim if succeeds { @waiting.is_empty() and @holds_same_as(old self) }
  claim if succeeds { @keeps_ids_unique(old self) }

  if @waiting.is_empty() { return }
  profiles = sorted_by_id(replace(edit @waiting, Map()))
  @waiting_entries = 0

  _ = @delete_blocks(profiles.map(profile => Text(profile.id)))
  prove every contents: Contents, profile: Profile {
    if contents.rows_read_back() {
      contents.is_live(@draft, profile)
        == (contents.is_live(old @draft, profile) and not (old @waiting).has(profile.id))
    }
  }

  prove every contents: Contents {
    if contents.rows_read_back() and contents.has_unique_ids(old @draft) {
      contents.has_unique_ids(@draft)
    }
  }

  var writer = segment.Writer.create(@folder, @draft.next_number)
  for at, profile in profiles {
    invariant writer.profiles == profiles[..at]

    writer.add(profile)
  }

  @add_segment(writer)
}

fn sorted_by_id(take by_id: Map<Text, Profile>) -> List<Profile> {
  proved require every id, profile in by_id { profile.id == id }
  claim every profile: Profile { result.has(profile) == (by_id.get(profile.id) == profile) }

  var profiles = List<Profile>()
  for _, profile in take by_id { profiles.push(profile) }
  profiles.sort_by(profile => profile.id[..])
  profiles
}

fn Change.delete_blocks(edit self, sorted_ids: [Text]) -> Size {
  claim every contents: Contents, number: Size, row: Size {
    if succeeds and contents.rows_read_back() {
      @draft.is_live(number, row)
        == ((old @draft).is_live(number, row) and not contents.has_id_in(number, row, sorted_ids))
    }
  }

  var deleted = 0
  for position in 0..@draft.segments.size {
    invariant every contents: Contents, number: Size, row: Size {
      if contents.rows_read_back() {
        is_done = any i in 0..position { (old @draft.segments)[i].number == number }
        @draft.is_live(number, row)
          == ((old @draft).is_live(number, row)
            and not (is_done and contents.has_id_in(number, row, sorted_ids)))
      }
    }

    opened = snapshot.open_segment(@folder, @draft.segments[position])
    deleted += @draft.delete_rows(position, opened.rows_with(sorted_ids))
  }

  @draft.drop_dead_segments()
  deleted
}

fn Change.add_segment(edit self, take writer: segment.Writer) {
  proved require writer.number == @draft.next_number
  claim if succeeds { segment.Writer.finish returned _ }
  claim every contents: Contents, profile: Profile {
    if succeeds and contents.match_files() {
      contents.is_live(@draft, profile)
        == (contents.is_live(old @draft, profile) or writer.profiles.has(profile))
    }
  }

  // The ids stay unique if none of the new ones was live.
  claim every contents: Contents {
    if succeeds
        and contents.match_files()
        and contents.has_unique_ids(old @draft)
        and every profile: Profile {
          if contents.is_live(old @draft, profile) {
            every added in writer.profiles { added.id != profile.id }
          }
        } {
      contents.has_unique_ids(@draft)
    }
  }

  row_count = writer.row_count
  @draft.add(writer.finish(), row_count)
}

fn commit(folder: io.Folder, draft: Manifest, must_erase: Bool) {
  // The new segments' names are durable before a manifest refers to them.
  claim before manifest.save(_, _) { io.Folder.sync(folder, path: "") returned _ }

  // A segment is only removed once the manifest that does without it is durable.
  claim before remove_segment(_, number) {
    manifest.save(folder: folder, manifest: draft) returned _
      and every listing in draft.segments { listing.number != number }
  }

  claim if succeeds { manifest.save(folder: folder, manifest: draft) returned _ }
  claim if succeeds and must_erase {
    remove_segment never failed
      and io.Folder.sync(folder, "") returned _
      and after remove_segment(_, _) returned _ { io.Folder.sync(folder, "") returned _ }
  }

  folder.sync()
  manifest.save(folder, draft)
  {
    for number in manifest.segments_on_disk(folder) {
      if not draft.lists(number) { remove_segment(folder, number) }
    }

    if must_erase { folder.sync() }
  } catch leftover {
    if must_erase { fail leftover }
    warn_of(leftover)
  }
}

// Removes what a failed or killed change has written. No manifest has ever listed these.
fn remove_uncommitted(folder: io.Folder, first_new: Size) {
  claim before remove_segment(_, number) { number >= first_new }
  claim if succeeds { remove_segment never failed }

  for number in manifest.segments_on_disk(folder) {
    if number >= first_new { remove_segment(folder, number) }
  }
}

// If a power cut brings the file back, the next change removes it again.
fn remove_segment(folder: io.Folder, number: Size) {
  folder.remove(segment_name(number), durable: false)
}

fn warn_of(leftover: io.Error) {
  Log.line("crew: an unused file is left for the next change to remove: {leftover}")
}
