// The command that drives the store.
import cli
import io
import json
import scan
import system
import ./change
import ./contents { Contents }
import ./extents
import ./feed { Feed }
import ./folders
import ./manifest
import ./profile { Profile }
import ./query
import ./report
import ./samples
import ./scratch
import ./search
import ./snapshot { Snapshot }

// Nothing gets around the order in which a commit syncs, saves and removes.
claim never uses manifest.save except [change.init, change.commit]
claim never uses change.remove_segment except [change.commit, change.remove_uncommitted]

// Files are changed only through an open folder, and never by a path, which may come to lead to
// another store.
claim never uses files except [
  files.read,
  io.Folder.open_or_create,
  io.Folder.open_to_edit,
  io.Folder.lock,
  io.Folder.sync,
  io.Folder.create_new,
  io.File.add,
  io.File.sync,
  manifest.save,
  change.remove_segment,
  scratch.remove_name,
]

// A segment's values are read with their checksums.
claim never uses io.File.read_exact except [extents.load]

// A new store is empty, so no history of commands gives an id two live versions.
claim before change.commit(_, saved) {
  last manifest.load returned found and every contents: Contents {
    if contents.match_files() and contents.has_unique_ids(found) { contents.has_unique_ids(saved) }
  }
}

// A step that fails may leave half of its work in the draft, so no command carries on and commits.
claim before change.commit(_, _) {
  change.Change.put never failed
    and change.Change.delete never failed
    and change.Change.merge_all never failed
}

// Stores yacht crew profiles, and searches them one job at a time.
type Command =
  | init(store: cli.File)  // create an empty store in a folder
  | put(store: cli.File, file: cli.FileOrDash?)  // add or replace profiles, given as lines of JSON
  | delete(store: cli.File, ids: Ids)  // remove profiles, with their jobs and certificates
  | get(store: cli.File, id: Utf8)  // print one profile
  // find candidates, as in 'job(role=chef length>=50) port=palma'
  | search(store: cli.File, query: Utf8, Search)
  | export(store: cli.File)          // print every profile, as put reads them
  | merge(store: cli.File)           // rewrite the store as one segment, without old versions
  | stats(store: cli.File)           // list the segments
  | verify(store: cli.File)          // read everything, and report any damage
  | generate(count: Size, Generate)  // print made-up profiles, as put reads them

type Ids = List<Utf8> where it.size > 0

// An argument that's text. A plain Text would take any bytes, with stand-ins for the invalid ones.
data Utf8 { typed: Text }

Utf8 is Shown, FromText {
  misfit = "has to be valid UTF-8"

  fn text(self) -> Text { @typed }

  fn read(argument: Str) -> Utf8? {
    Utf8 { typed: try system.raw_name_bytes(argument).into_text() }
  }
}

data Search {
  count: List<search.Facet>,  // count all the matching candidates by this
  rank: Utf8?,                // order them by a sum, as in 'experience(role=captain)'
  limit: Size = 10,           // how many candidates to show
  after: Utf8?,               // show the ones that come after this id
  json: Bool,                 // print the results as JSON
}

Search is cli.Cli {
  count as "--count", rank as "--rank SUM", after as "--after ID"
}

data Generate {
  seed: Int = 1,  // another seed gives other profiles for the same ids
}

Command is cli.Cli

data BadRank { mistake: scan.ParseError }
data NoSuchProfile { id: Text }

fn run(command: Command) {
  match command {
    :init(store) => change.init(io.Folder.open_or_create(store.path()))
    :put(store, file) => put(folders.to_edit(store), Feed.open(file?.path()))
    :delete(store, ids) => delete(folders.to_edit(store), ids.map(id => id.typed))
    :get(store, Utf8 { typed: id }) =>
      print_profile(Snapshot.open(folders.to_read(store)).get(id) else fail NoSuchProfile { id })
    :search(store, text, options) => print_search(folders.to_read(store), text.typed, options)
    :export(store) =>
      Snapshot.open(folders.to_read(store)).each_profile(profile => print_profile(profile))
    :merge(store) => merge(folders.to_edit(store))
    :stats(store) => print_stats(manifest.load(folders.to_read(store)))
    :verify(store) => Console.print("verified {profiles(snapshot.verify(folders.to_read(store)))}")
    :generate(count, options) => for number in 0..count {
      print_profile(samples.make_up(options.seed, number + 1))
    }
  }
}

fn put(folder: io.Folder, take input: Feed) {
  // A stream has ended before the put takes its turn. Only a stream's reader has no size.
  claim before io.Folder.lock(_) {
    input.reader.size() is not none or last io.Reader.read_line returned none
  }

  // Nothing is stored until the feed has reached its end, where it looks for a change.
  claim before manifest.save(_, _) {
    Feed.read_line never failed and last Feed.read_line returned none
  }

  if input.is_stream() {
    _ = Snapshot.open(folder)  // A missing or damaged store is reported without waiting for input.
    input = input.copy_to(scratch.create(folder))
  }

  var stored = 0
  change.apply(folder, (edit draft) => stored = input.put_into(edit draft))
  Console.print("stored {profiles(stored)}")
}

fn delete(folder: io.Folder, ids: [Text]) {
  var deleted = 0
  change.apply(folder, (edit draft) => deleted = draft.delete(ids))
  Console.print("deleted {profiles(deleted)}")
}

fn merge(folder: io.Folder) {
  // A merge is how someone is erased, so each removal that it tries has to work, and to last.
  claim if succeeds {
    change.remove_segment never failed
      and after change.remove_segment(_, _) returned _ { io.Folder.sync(folder, "") returned _ }
  }

  change.apply(folder, (edit draft) => draft.merge_all())
}

fn print_search(folder: io.Folder, text: Str, options: Search) {
  request = search.Request {
    query: query.parse(text),
    facets: options.count,
    rank: parse_rank(options.rank?.typed),
    limit: options.limit,
    after: options.after?.typed,
  }

  results = search.run(Snapshot.open(folder), request)
  Console.print(if options.json { json.encode(results) } else { report.lines(results).join("\n") })
}

fn parse_rank(text: Text?) -> query.Query? {
  query.parse_rank(try text) catch mistake { fail BadRank { mistake } }
}

fn print_stats(store: manifest.Manifest) {
  live = store.segments.sum(listing => listing.live_count())
  Console.print("{profiles(live)} in {store.segments.size.with_noun("segment", "segments")}")
  for listing in store.segments {
    Console.print(
      "segment {listing.number}: {listing.live_count()} live, {listing.deleted.count()} deleted"
    )
  }
}

fn profiles(count: Int) -> Text { count.with_noun("profile", "profiles") }

fn print_profile(profile: Profile) { Console.print(json.encode(profile)) }

table Exit     | code: u8 {
  not_found    | 1
  bad_input    | 2
  file_failure | 3
  damaged      | 4
}

fn Exit.report(self, message: Str) -> u8 {
  io.report(@code, "crew: {system.unquoted_line(message)}")
}

fn main() -> u8 {
  command = cli.read<Command>("crew") catch e { return cli.report(e) }

  // `with_stdout` fails if anything that the command printed was lost.
  io.with_stdout(_ => run(command)) catch failure {
    return match failure {
      NoSuchProfile(e) => Exit.not_found.report("there's no profile with the id {e.id}")
      feed.BadLine(e) => Exit.bad_input.report("nothing was stored: line {e.number}: {e.problem}")
      scan.ParseError(e) => Exit.bad_input.report("column {e.column} of the query: {e.message}")
      BadRank(e) =>
        Exit.bad_input.report("column {e.mistake.column} of --rank: {e.mistake.message}")
      search.UnknownAfter(e) =>
        Exit.bad_input.report("--after: there's no profile with the id {e.id}")
      folders.NoStore(e) => Exit.bad_input.report("there's no store in {e.folder}; init makes one")
      change.FolderInUse(e) => Exit.bad_input.report("{e.folder} isn't a store, and isn't empty")
      io.Error(e) => Exit.file_failure.report(e.unquoted())
      feed.Changed(e) => Exit.file_failure.report(
        "nothing was stored: {e.name}: the file changed after the put began"
      )
      snapshot.NeedsMerge(e) =>
        Exit.damaged.report("{e.folder} was indexed by older rules for matching text; merge it")
      extents.Damaged(e) => Exit.damaged.report("{e.path} is damaged: {e.problem}")
    }
  }

  0
}
