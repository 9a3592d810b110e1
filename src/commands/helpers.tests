// What the tests in this folder share. Each of them runs the real main on a simulated machine.
import io
import json
import shlex
import sim
import system
import server/scenarios { CommandResult, HostProcess, run_command }
import ../fixtures { ana, ana_ashore, ben, chloe }
import ../main { with_no_store }

pub fn with_empty_store(files: [(Str, [u8])] = [], scene: fn()) {
  with_no_store(files, () => {
    expect run_command("init db") == CommandResult {}
    scene()
  })
}

pub fn with_store_of(lines: [Text], scene: fn()) {
  with_empty_store(() => {
    expect run_command("put db", lines.join("\n")).stdout == "stored {lines.size} profiles\n"
    scene()
  })
}

// The store `db` starts with Ana and Ben in one segment, and Chloé in another. The file `update`
// replaces a part of the first and all of the second.
pub fn with_two_segments(scene: fn()) {
  update = "{ana_ashore}\n{chloe.replace("Antibes", "Split")}\n"
  with_empty_store([("update", update)], () => {
    expect run_command("put db", "{ben}\r\n\n{ana}")
      == CommandResult { stdout: "stored 2 profiles\n" }
    expect run_command("put db -", chloe) == CommandResult { stdout: "stored 1 profile\n" }
    scene()
  })
}

// Returns a line as `export` prints it, for someone with no languages, jobs or certificates.
pub fn profile_line(id: Str, name: Str, home_port: Str) -> Text {
  "\{\"id\":{json.quote(id)},\"name\":{json.quote(name)},\"port\":{json.quote(home_port)},"
    + "\"languages\":[],\"jobs\":[],\"certificates\":[]}\n"
}

pub fn refusal(exit_code: Int, message: Str) -> CommandResult {
  CommandResult { exit_code, stderr: "crew: {message}\n" }
}

pub fn search_for(query: Str) -> CommandResult { run_command(shlex.join(["search", "db", query])) }

// Runs the command with exactly these bytes in place of `%`.
pub fn run_with_bytes(command: Str, bytes: [u8]) -> CommandResult {
  run_command(command.replace("%", shlex.join([system.decode_file_name(bytes)])))
}

pub fn result_of(process: HostProcess) -> CommandResult? {
  exit_code = try process.wait_for_exit(5s)
  CommandResult { exit_code, stdout: process.stdout(), stderr: process.stderr() }
}

// These show the blocks and the index.
pub const reads: List<Text> = [
  "export db",
  "search db 'job(type=sail) or port=antibes' --count port --count role",
  "verify db",
]

pub const piped_update = "{ana_ashore}\n{ben.replace("Antibes", "Genoa")}\n"

// The commands that tests run beside another, or on a store that has something wrong with it.
pub table Concurrent | arguments: Str {
  init               | "init db"
  put                | "put db update"
  delete             | "delete db ben chloe"
  merge              | "merge db"
  export             | "export db"
  search             | "search db port=antibes"
  ranked_search      | "search db '' --rank 'experience()' --after ana"
}

pub fn names_in_store() -> List<Text> {
  scenarios.main_host().run_function(() => io.list_names("db"))
}

pub fn bytes_of(path: Str) -> List<u8> {
  scenarios.read_file_bytes(path) else panic("the store has this file")
}

// These are all that `with_two_segments`'s store can have after one more change.
pub const store_paths: List<Text> = [
  "db/manifest", "db/000001.segment", "db/000002.segment", "db/000003.segment",
]

pub fn store_files() -> List<List<u8>?> { store_paths.map(path => scenarios.read_file_bytes(path)) }

pub fn restore(files: [List<u8>?]) {
  for i, path in store_paths {
    if files[i] is some(contents) {
      scenarios.write_file(path, contents)
    } else if scenarios.read_file_bytes(path) is not none {
      scenarios.remove_file(path)
    }
  }
}

pub fn with_bit_flipped(intact: [u8], at: Size) -> List<u8> {
  concat([intact[..at], [intact[at] ^ 1], intact[at + 1..]])
}

// Pauses a run just before its first file operation, calls `interrupt` there and checks the result.
// It then does the same for each later operation, and returns the result of a run that's left
// alone.
pub fn interrupt_each_file_operation<R>(
  prepare: fn(),
  run: concurrent fn() -> R,
  interrupt: concurrent fn(Int),
  check: fn(R),
) -> R {
  var operation = 1
  loop {
    prepare()
    (ran, interrupted) = sim.pause_at_file_operation(operation, 1m, run, interrupt)
    if interrupted is none {
      expect operation > 1
      return ran
    }

    check(ran)
    operation += 1
  }
}
