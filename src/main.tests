// These tests run the real main on a simulated machine, and so do those in commands/, which has a
// file for each subject.
import shlex
import sim
import unicode
import server/scenarios {
  CommandResult, HostProcess, check_all_or_nothing, check_concurrent, run_command, start_command,
}
import ./fixtures { Rewrite, ana, ana_ashore, ben, chloe, rewrite_feed }
import ./commands/helpers {
  Concurrent, bytes_of, interrupt_each_file_operation, names_in_store, piped_update, profile_line,
  reads, refusal, restore, result_of, run_with_bytes, search_for, store_files, store_paths,
  with_bit_flipped, with_empty_store, with_store_of, with_two_segments,
}

pub fn with_no_store(files: [(Str, [u8])] = [], scene: fn()) {
  scenarios.run(main, autostart: false, files: files, scene)
}

test "profiles are stored, replaced and deleted" with scenarios {
  with_two_segments(() => {
    expect run_command("init db") == CommandResult {}
    expect run_command("export db").stdout.lines() == [ana, ben, chloe]
    expect run_command("put db update").stdout == "stored 2 profiles\n"
    expect run_command("get db ana").stdout == "{ana_ashore}\n"
    expect run_command("delete db ana nobody").stdout == "deleted 1 profile\n"
    expect run_command("get db ana") == refusal(1, "there's no profile with the id ana")
  })
}

test "one bad line refuses the whole batch" with scenarios {
  with_two_segments(() => {
    expect run_command("put db", "{ana_ashore}\n{ben.replace("62", "-1")}")
      == refusal(2, `nothing was stored: line 2: "jobs[0].length": must be 0 to 65535`)
    expect run_command("put db", ben.replace("jobs", "job")).exit_code == 2
    expect run_command("export db").stdout.lines() == [ana, ben, chloe]
  })
}

test "a missing store or file is reported" with scenarios {
  with_two_segments(() => {
    expect run_command("export x") == refusal(2, "there's no store in x; init makes one")
    expect run_command("put x update") == refusal(2, "there's no store in x; init makes one")
    expect run_command("init .") == refusal(2, ". isn't a store, and isn't empty")
    expect run_command("put db x") == refusal(3, "x: no such file or folder")
  })
}

fn expect_not_utf8(ran: CommandResult) {
  expect (ran.exit_code, ran.stdout) == (2, "")
  expect ran.stderr.contains("UTF-8")
}

test "a query in Latin-1 is refused, and not answered" with scenarios {
  with_two_segments(() => {
    expect run_command("put db", ana.replace("Palma", "Göcek")).exit_code == 0
    text = concat([each("", "not "), "port=G", [0xf6], "cek"])
    expect_not_utf8(run_with_bytes("search db %", text))
  })
}

const commands_with_text: List<Text> = [
  `search db 'not port="'%'"'`,
  `search db '' --json --rank 'experience(role="'%'")'`,
  "search db '' --after=%",
  "search db '' --after=% --rank 'experience()'",
  "get db %",
  "delete db ana % ben",
]

// The last is valid, and is what the library puts in place of the byte 0xf6.
const byte_pieces: List<List<u8>> = [
  [0xf6],
  [0xc3],
  [0xb6],
  [0xc0, 0xaf],
  [0xed, 0xa0, 0x80],
  [0xf4, 0x90, 0x80, 0x80],
  [0xef, 0xbf, 0xbd],
  [0xf4, 0x8f, 0xbb, 0xb6],
]

test "text on the command line is refused exactly if it isn't UTF-8" with scenarios {
  with_two_segments(() => {
    command = each(commands_with_text)
    before = store_files()
    for first in byte_pieces {
      for second in byte_pieces + [[]] {
        bytes = concat(["a", first, second])
        ran = run_with_bytes(command, bytes)
        if bytes.utf8() is none {
          expect_not_utf8(ran)
          expect store_files() == before
        } else {
          expect not ran.stderr.contains("UTF-8")
          restore(before)
        }
      }
    }
  })
}

test "text on the command line means what it does in a profile" with scenarios {
  with_two_segments(() => {
    text = each("Göcek", "\u{fffd}", "\u{10fef6}")
    line = profile_line(text, "Zed", text)
    expect run_command("put db", line).exit_code == 0
    expect run_with_bytes("search db port=% --limit 0", text).stdout == "1 candidate, showing 0\n"
    expect run_with_bytes("get db %", text).stdout == line
  })
}

test "a path may be any bytes" with scenarios {
  with_two_segments(() => {
    path = concat(["G", [0xf6], "cek"])
    scenarios.write_file(system.decode_file_name(concat([path, ".feed"])), ana)
    expect run_with_bytes("init %", path) == CommandResult {}
    expect run_with_bytes("put % %.feed", path).stdout == "stored 1 profile\n"
    expect run_with_bytes("get % ana", path).stdout == "{ana}\n"
  })
}

const pasted: List<Text> = [
  `{"id": "ana", "name": "Ana Ruiz", "port": "Palma\u200b", "languages": ["English", "Eng\u2060lish"], "jobs": [{"role": "Chief  Engineer", "yacht": "Petrel", "type": "sail", "length": 56, "year": 2021, "months": 30}, {"role": "\ufeffChief Engineer", "yacht": "Tern", "type": "sail", "length": 52, "year": 2018, "months": 10}]}`,
  `{"id": "bo", "name": "\u1100\u1175\u11b7", "port": "Palma \u200e", "languages": ["English"], "jobs": [{"role": "Chief Engineer", "yacht": "Marlin", "type": "sail", "length": 60, "year": 2022, "months": 12}]}`,
  `{"id": "cy", "name": "\u30b1\u30f3\u30b7\u3099", "port": "Fort  Lauderdale", "jobs": [{"role": "Chef", "yacht": "Comet", "type": "motor", "length": 45, "year": 2020, "months": 24}]}`,
  `{"id": "di", "name": "\u30b1\u30f3\u30b7", "port": "Fort \u200b\u2009Lauderdale", "jobs": [{"role": "Chief\u00a0 Engineer", "yacht": "Heron", "type": "motor", "length": 40, "year": 2019, "months": 6}]}`,
  `{"id": "ed", "name": "Ed Price", "port": "\ubd80\uc0b0"}`,
  `{"id": "flo", "name": "Flo Marsh", "port": "\u1107\u116e\u1109\u1161\u11ab"}`,
]

test "pasted text is counted with what it looks like" with scenarios {
  with_store_of(pasted, () => {
    expect run_command("search db '' --count port --count language --limit 0").stdout.lines() == [
      "6 candidates, showing 0",
      "",
      "By port:",
      "  2 fort lauderdale",
      "  2 palma",
      "  2 부산",
      "",
      "By language:",
      "  2 english",
    ]
  })
}

test "pasted text is found and ranked, and comes back as it was stored" with scenarios {
  with_store_of(pasted, () => {
    text = `port=palma job(role="chief engineer" type=sail length>=50)`
    rank = "experience(role=\" chief   engi\u{200b}neer\")"
    expect run_command("search db '{text}' --rank '{rank}' --count role --limit 1").stdout.lines()
      == [
        "2 candidates, showing 1",
        "",
        "ana: Ana Ruiz of Palma\u{200b} (English, Eng\u{2060}lish)",
        "  Experience: 40 months",
        "  Chief  Engineer on Petrel (56 m, sail), 30 months from 2021",
        "  \u{feff}Chief Engineer on Tern (52 m, sail), 10 months from 2018",
        "",
        "By role:",
        "  2 chief engineer",
      ]

    expect run_command("get db bo").stdout.lines() == [
      `{"id":"bo","name":"`
        + "\u{1100}\u{1175}\u{11b7}\",\"port\":\"Palma \u{200e}"
        + `","languages":["English"],"jobs":[{"role":"Chief Engineer","yacht":"Marlin","type":"sail","length":60,"year":2022,"months":12}],"certificates":[]}`,
    ]
  })
}

test "a pasted name in parts is found by its whole letters" with scenarios {
  with_store_of(pasted, () => {
    expect run_command("search db 'name=김 or name=ケンジ' --after bo --count port").stdout.lines()
      == [
        "2 candidates, showing 1",
        "",
        "cy: ケン\u{30b7}\u{3099} of Fort  Lauderdale",
        "",
        "By port:",
        "  1 fort lauderdale",
        "  1 palma",
      ]
  })
}

const gus = `{"id": "gus", "name": "Gus Lund", "port": "Palma"}`

test "an id with direction marks is refused" with scenarios {
  with_store_of(pasted, () => {
    before = store_files()
    marked = `{"id": "\u202a+34600000001\u202c", "name": "N", "port": "Palma"}`
    expect run_command("put db", "{gus}\n{marked}\n")
      == refusal(2, "nothing was stored: line 2: {bad_id}")
    expect store_files() == before
  })
}

const bad_id = `"id": can't have an invisible or control character, or a line break`

fn is_barred_from_ids(c: Char) -> Bool {
  unicode.is_default_ignorable(c) or Int(c) is 0..=0x1f | 0x7f..=0x9f | 0x2028 | 0x2029
}

// The characters on both sides of each edge of those that are barred, spaces or unsafe to print.
fn edge_characters() -> List<Char> {
  var found: List<Char> = ['\u{301}', '\u{fffd}'], previous: Char = '\0'
  for code in 1..=0x10ffff {
    c = Char.of(u32(code)) else continue
    if is_barred_from_ids(c) != is_barred_from_ids(previous)
        or c.is_space() != previous.is_space()
        or c.is_unsafe_to_print() != previous.is_unsafe_to_print() {
      found.append([previous, c])
    }

    previous = c
  }

  found
}

test "an id is refused, or is shown so that it can be paged from and deleted by" with scenarios {
  set_time_limit(120s)
  with_empty_store(() => {
    rank = each("", "--rank 'experience()'")
    for c in edge_characters() {
      (first, second) = ("{c}a{c}", "{c}b{c}")
      ran = run_command("put db", profile_line(first, "N", "P") + profile_line(second, "N", "P"))
      expect (c, ran.exit_code) == (c, if is_barred_from_ids(c) { 2 } else { 0 })
      if ran.exit_code != 0 { continue }

      expect run_command("search db '' {rank} --limit 1").stdout.lines()[2] == "{first}: N of P"
      expect run_with_bytes("search db '' {rank} --after %", first).stdout.lines()[..3]
        == ["2 candidates, showing 1", "", "{second}: N of P"]
      for id in [first, second] {
        expect run_with_bytes("delete db %", id).stdout == "deleted 1 profile\n"
      }
    }
  })
}

test "a port of just an accent is refused as blank" with scenarios {
  with_store_of(pasted, () => {
    before = store_files()
    hal = `{"id": "hal", "name": "Hal Ito", "port": "\u0301"}`
    expect run_command("put db", "{gus}\n{hal}\n")
      == refusal(2, `nothing was stored: line 2: "port": can't be blank`)
    expect store_files() == before
  })
}

// The path of each kind of text in a profile's JSON, with the text that `ana` has there.
const texts_of_ana: List<(Text, Text)> = [
  ("id", "ana"),
  ("name", "Ana Ruiz"),
  ("port", "Palma"),
  ("languages[1]", "English"),
  ("jobs[1].role", "Second Engineer"),
  ("jobs[0].yacht", "Petrel"),
  ("certificates[0].title", "ENG1"),
  ("certificates[0].issuer", "MCA"),
]

const nothings: List<Text> = [
  " ",
  "\u{a0}",
  "\u{2028}",
  "\u{ad}",
  "\u{200b}",
  "\u{3164}",
  "\u{e0001}",
  "\u{301}",
  "\u{64e}",
]

test "any text with only accents, invisible characters and spaces is refused" with scenarios {
  with_empty_store(() => {
    blank = each(nothings) + each(nothings + [""])
    for (path, text) in texts_of_ana {
      ran = run_command("put db", ana.replace(json.quote(text), json.quote(blank)))
      expect (ran.exit_code, ran.stdout) == (2, "")
      expect ran.stderr.starts_with("crew: nothing was stored: line 1: \"{path}\": can't be blank")

      // One letter anywhere in it is enough.
      if path != "id" {
        lettered = json.quote("{blank}é{blank}")
        expect run_command("put db", ana.replace(json.quote(text), lettered)).exit_code == 0
      }
    }
  })
}

// The build of commit 3a8c535 wrote this store, by its own rules for ids and for text. It has the
// first two of `old_profiles` in one segment, and the rest in another.
const old_store = embed "../test/old_store/"

const old_profiles: List<(Text, Text, Text)> = [
  ("ana", "Ana Ruiz", "Göcek"),
  ("\u{202a}+34600000001\u{202c}", "Bo Lund", "Gocek\u{200e}"),
  ("cy", "\u{1100}\u{1175}\u{11b7}", "Gocek\u{200b}"),
  ("di", "Di Costa", "\u{301}"),
  ("ed", "Ed Price", "\u{200b}"),
]

fn with_old_store(scene: fn()) {
  with_no_store(() => {
    for (name, contents) in old_store { scenarios.write_file("db/{name}", contents) }
    scene()
  })
}

fn names_found(query: Str) -> List<Text> {
  printed = run_command(shlex.join(["search", "db", query, "--json"])).stdout
  (json.try_decode<search.Results>(printed) else panic("the search is answered")).candidates.map(
    candidate => Text(candidate.name)
  )
}

const needs_merge = "db was indexed by older rules for matching text; merge it"

test "an old store needs one merge, and only for the values whose matching changed" with scenarios {
  with_old_store(() => {
    expect names_found("port=gocek") == ["Ana Ruiz", "Bo Lund"]
    expect run_command("verify db") == refusal(4, needs_merge)

    expect run_command("merge db") == CommandResult {}
    expect names_found("port=gocek") == ["Ana Ruiz", old_profiles[2].1, "Bo Lund"]
    expect names_found("name=김") == [old_profiles[2].1]
    expect run_command("verify db") == CommandResult { stdout: "verified 5 profiles\n" }
    expect run_command("export db").stdout
      == old_profiles.sorted().map(((id, name, place)) => profile_line(id, name, place)).join("")
  })
}

test "an old store with no such value needs no merge" with scenarios {
  with_old_store(() => {
    expect run_command("delete db cy di ed").exit_code == 0
    expect run_command("stats db").stdout.lines()[1..] == ["segment 1: 2 live, 0 deleted"]
    expect run_command("verify db") == CommandResult { stdout: "verified 2 profiles\n" }
  })
}

test "an old id that a put would refuse still works, as --json gives it" with scenarios {
  with_old_store(() => {
    if each(false, true) { expect run_command("merge db") == CommandResult {} }
    printed = run_command(`search db 'name="bo lund"' --json`).stdout
    id = json.decode<search.Results>(printed).candidates[0].id
    expect run_with_bytes("get db %", id).stdout == profile_line(id, "Bo Lund", "Gocek\u{200e}")
    expect run_with_bytes("search db '' --rank 'experience()' --after %", id).stdout
      == "5 candidates, showing 0\n"
    expect run_command(`search db 'name="bo lund"'`).stdout.lines()[2]
      == "\u{fffd}+34600000001\u{fffd}: Bo Lund of Gocek\u{fffd}"
    expect run_with_bytes("delete db %", id).stdout == "deleted 1 profile\n"
  })
}

test "an old text that's only a zero-width space or an accent is found in quotes" with scenarios {
  with_old_store(() => {
    expect names_found("port=\"\u{301}\"") == ["Di Costa"]
    expect run_command("merge db") == CommandResult {}
    expect search_for("port=\"{each("\u{200b}", "\u{301}")}\"").stdout
      == "2 candidates\n\ndi: Di Costa of \u{301}\n\ned: Ed Price of \u{200b}\n"
  })
}

test "damage to an old store isn't taken for the need to merge" with scenarios {
  with_old_store(() => {
    path = each("db/000001.segment", "db/000002.segment")
    intact = bytes_of(path)
    for at in 0..intact.size {
      scenarios.write_file(path, with_bit_flipped(intact, at))
      expect run_command("verify db") == refusal(4, "{path} is damaged: a checksum doesn't match")
    }
  })
}

test "stats shows what a merge reclaims" with scenarios {
  with_two_segments(() => {
    expect run_command("put db update").exit_code == 0
    expect run_command("stats db").stdout.lines() == [
      "3 profiles in 2 segments",
      "segment 1: 1 live, 1 deleted",
      "segment 3: 2 live, 0 deleted",
    ]
    expect run_command("merge db") == CommandResult {}
    expect run_command("stats db").stdout.lines()
      == ["3 profiles in 1 segment", "segment 4: 3 live, 0 deleted"]
    expect run_command("verify db") == CommandResult { stdout: "verified 3 profiles\n" }
  })
}

test "a delete and a merge erase someone, even if the power then fails" with scenarios {
  with_two_segments(() => {
    details = ["Ana Ruiz", "ana ruiz", "Petrel", "petrel", "ENG1"]
    expect details.all(detail => scenarios.count_files_containing(detail) > 0)
    scenarios.main_host().run_function(() => io.remove("update"))

    expect run_command("delete db ana").exit_code == 0
    expect run_command("merge db") == CommandResult {}
    for detail in details {
      expect (detail, scenarios.count_files_containing(detail)) == (detail, 0)
    }
  })
}

test "a merge that succeeds has erased them, whichever change to the disk fails" with scenarios {
  with_two_segments(() => {
    expect run_command("delete db ana").exit_code == 0
    failing = each(0..20)
    scenarios.main_host().edit_disk((edit disk) => disk.failing_changes = [failing])
    exit_code = run_command("merge db").exit_code
    if exit_code == 0 {
      expect scenarios.count_files_containing("Petrel") == 0
    } else {
      expect exit_code == 3 and failing < 19  // The last one comes after the merge has ended.
    }
  })
}

const next_page = "search db 'job()' --after ana --count language"

const ranked_page = "search db 'experience()<40' --rank 'experience(type=sail)' --after ana"

test "verify notices any changed byte, and no command gives a wrong answer" with scenarios {
  set_time_limit(120s)
  with_two_segments(() => {
    path = each("db/manifest", "db/000001.segment")
    intact = bytes_of(path)
    commands =
      reads + ["get db ana", "get db chloe", "get db bea", "stats db", next_page, ranked_page]
    answers = commands.map(command => run_command(command))
    for at in 0..intact.size {
      scenarios.write_file(path, with_bit_flipped(intact, at))
      expect run_command("verify db").stderr.starts_with("crew: {path} is damaged: ")
      for i, command in commands {
        ran = run_command(command)
        expect ran == answers[i] or (ran.exit_code == 4 and ran.stdout == "")
      }
    }
  })
}

test "verify notices a file that has been cut short, or has grown" with scenarios {
  with_two_segments(() => {
    path = each("db/manifest", "db/000002.segment")
    intact = bytes_of(path)
    longer = concat([intact, "\n"])
    for size in 0..=longer.size {
      scenarios.write_file(path, longer[..size])
      expect run_command("verify db").exit_code == if size == intact.size { 0 } else { 4 }
    }
  })
}

// So damage is never copied into a new file, where a fresh checksum would hide it.
test "a change to a damaged store is refused, or writes what it would have anyway" with scenarios {
  set_time_limit(120s)
  with_two_segments(() => {
    command = each("put db update", "delete db ben", "delete db ana ben", "merge db", "init db")
    file = each(0..3)
    before = store_files()
    intact = bytes_of(store_paths[file])
    answer = run_command(command)
    expect answer.exit_code == 0
    after = store_files()

    for at in 0..intact.size {
      var damaged = copy before
      damaged[file] = with_bit_flipped(intact, at)
      restore(damaged)
      ran = run_command(command)
      if ran.exit_code == 4 {
        expect ran.stdout == "" and ran.stderr.starts_with("crew: {store_paths[file]} is damaged: ")
        expect store_files() == damaged
      } else {
        var expected = copy after
        if after[file] == before[file] { expected[file] = damaged[file] }
        expect store_paths[file] != "db/manifest"
        expect (ran, store_files()) == (answer, expected)
      }
    }
  })
}

test "damage in a later page stops an export or a merge partway" with scenarios {
  with_two_segments(() => {
    expect run_command("put db", run_command("generate 400").stdout).exit_code == 0
    everyone = run_command("export db").stdout.lines()
    path = "db/000003.segment"
    intact = bytes_of(path)
    at = intact.find_bytes("c0000150") else panic("the segment has this profile")
    scenarios.write_file(path, with_bit_flipped(intact, at))

    complaint = refusal(4, "{path} is damaged: a checksum doesn't match")
    exported = run_command("export db")
    printed = exported.stdout.lines()
    expect CommandResult { ..exported, stdout: "" } == complaint
    expect 0 < printed.size < 150 and printed == everyone[..printed.size]
    expect run_command("merge db") == complaint
    expect scenarios.read_file_bytes("db/000004.segment") is none

    scenarios.write_file(path, intact)
    expect run_command("export db").stdout.lines() == everyone
  })
}

test "a missing segment is reported, and a merge doesn't hide it" with scenarios {
  with_two_segments(() => {
    scenarios.remove_file("db/000001.segment")
    for command in ["merge db", "export db"] {
      expect run_command(command) == refusal(4, "db/000001.segment is damaged: it's missing")
    }
  })
}

test "a store that has lost its manifest is reported as damaged" with scenarios {
  with_two_segments(() => {
    scenarios.write_file("lost/000001.segment", "the only copy\n")
    for command in ["verify lost", "init lost"] {
      expect run_command(command) == refusal(4, "lost is damaged: the manifest is missing")
    }
  })
}

test "a folder with no manifest is left alone, and is damaged if it has a segment" with scenarios {
  with_two_segments(() => {
    (name, is_segment) = each(
      ("000000.segment", true),
      ("000002.segment", true),
      ("1000000.segment", true),
      ("2.segment", false),
      ("0000002.segment", false),
      ("000002.segment.bak", false),
    )

    restore([none, none, none, none])
    names: List<Text> = [".put-input", name, "notes"]
    for file in names { scenarios.write_file("db/{file}", "kept") }

    others: List<Text> = ["put db", "get db ana", "stats db", "verify db"]
    for command in Concurrent.all.map(one => Text(one.arguments)) + others {
      expected = if is_segment {
        refusal(4, "db is damaged: the manifest is missing")
      } else if command == "init db" {
        refusal(2, "db isn't a store, and isn't empty")
      } else {
        refusal(2, "there's no store in db; init makes one")
      }

      expect result_of(start_command(command)) == expected
      expect names_in_store() == names
      expect names.all(file => scenarios.read_file("db/{file}") == "kept")
    }
  })
}

test "a store that's made and filled during a read isn't taken for a damaged one" with scenarios {
  with_two_segments(() => {
    files = store_files()
    answer = run_command("export db")
    no_store = refusal(2, "there's no store in db; init makes one")
    _ = interrupt_each_file_operation(
      prepare: () => restore([none, none, none, none]),
      run: () => run_command("export db"),
      interrupt: _ => restore(files),
      check: ran => { expect ran == answer or ran == no_store },
    )
  })
}

// A copy that was made during a change, or a restore of the manifest alone, looks like this.
test "a manifest that's out of date doesn't cost the store its newer segments" with scenarios {
  with_two_segments(() => {
    older = bytes_of("db/manifest")
    expect run_command("put db update").exit_code == 0
    scenarios.write_file("db/manifest", older)

    before = store_files()
    ran = run_command(each("delete db nobody", "put db update", "put db", "merge db"))
    expect store_files() == before
    expect ran == refusal(4, "db/000002.segment is damaged: it's missing")
  })
}

test "a put survives a kill or a failing disk whole, or not at all" with scenarios {
  with_two_segments(() => check_all_or_nothing("put db update", reads: reads))
}

test "so does a put from a pipe" with scenarios {
  with_two_segments(() => check_all_or_nothing("put db", piped_update, reads: reads))
}

test "a delete survives whole, or not at all" with scenarios {
  with_two_segments(() => check_all_or_nothing("delete db ana chloe", reads: reads))
}

test "a merge that's killed changes no answer" with scenarios {
  with_two_segments(() => {
    expect run_command("put db update").exit_code == 0
    check_all_or_nothing("merge db", reads: reads)
  })
}

test "a put that sets off a merge survives whole, or not at all" with scenarios {
  with_two_segments(() => {
    for number in 0..6 {
      expect run_command("put db", ben.replace(`"ben"`, "\"b{number}\"")).exit_code == 0
    }

    check_all_or_nothing("put db update", reads: reads)
  })
}

test "an init survives whole, or not at all" with scenarios {
  with_two_segments(() => check_all_or_nothing("init new", reads: ["export new"]))
}

test "two commands at once act as if one ran after the other" (
  first: Concurrent,
  second: Concurrent,
) with scenarios {
  with_two_segments(() => check_concurrent(first.arguments, second.arguments, reads: reads))
}

test "so do a put from a pipe and any other command" with scenarios {
  set_time_limit(120s)
  with_two_segments(() => {
    other = each(Concurrent.all).arguments
    (first, second) = each(("put db", other), (other, "put db"))
    check_concurrent(first, second, reads, first_input: piped_update, second_input: piped_update)
  })
}

test "so do two puts from pipes" with scenarios {
  with_two_segments(() => {
    check_concurrent("put db", "put db", reads, first_input: piped_update, second_input: ben)
  })
}

test "a script can delete someone while it feeds a put" with scenarios {
  with_two_segments(() => {
    waiting = start_command("put db")
    scenarios.wait(1s)
    deleting = start_command("delete db ana ben")
    expect deleting.wait_for_exit(5s) == 0

    waiting.type_text("{ana_ashore}\n")
    waiting.close_input()
    expect waiting.wait_for_exit(5s) == 0
    expect run_command("export db").stdout.lines() == [ana_ashore, chloe]
  })
}

fn start_waiting_put(so_far: Str, has_terminal: Bool = false) -> HostProcess {
  waiting = start_command("put db", has_terminal: has_terminal)
  waiting.type_text(so_far)
  expect waiting.wait_for_exit(1s) is none
  waiting
}

fn finish_put(waiting: HostProcess, rest: Str) {
  waiting.type_text(rest)
  waiting.close_input()
  expect waiting.wait_for_exit(5s) == 0
}

test "a put that waits for input holds up no command, and comes after it" with scenarios {
  with_two_segments(() => {
    command = each(Concurrent.all).arguments
    input = "{ben}\n{chloe}\n"
    before = store_files()
    answer = run_command(command)
    expect run_command("put db", input).exit_code == 0
    in_turn = reads.map(shown => run_command(shown))

    scenarios.main_host().run_function(() => io.remove_tree("db"))
    restore(before)
    sent = each(0, 9, ben.size + 1, input.size)
    waiting = start_waiting_put(input[..sent], has_terminal: each(false, true))
    expect result_of(start_command(command)) == answer
    finish_put(waiting, input[sent..])
    expect reads.map(shown => run_command(shown)) == in_turn
  })
}

test "puts that wait at once are stored in the order that their inputs end" with scenarios {
  with_two_segments(() => {
    versions = ["Split", "Genoa", "Göcek"].map(place => "{ana.replace("Palma", place)}\n")
    waiting = versions.map(version => start_waiting_put(version))
    for which in each([0, 1, 2], [2, 1, 0], [1, 2, 0]) {
      finish_put(waiting[which], "")
      expect run_command("get db ana").stdout == versions[which]
    }
  })
}

test "a put doesn't wait for input to report a missing or damaged store" with scenarios {
  with_two_segments(() => {
    for store in ["x", "."] {
      expect result_of(start_command("put {store}"))
        == refusal(2, "there's no store in {store}; init makes one")
    }

    scenarios.remove_file("db/000001.segment")
    expect result_of(start_command("put db"))
      == refusal(4, "db/000001.segment is damaged: it's missing")
  })
}

test "a put doesn't wait for more input to report a bad line" with scenarios {
  with_two_segments(() => {
    before = (names_in_store(), store_files())
    waiting = start_waiting_put("{ana_ashore}\r\n\n")
    waiting.type_text("{ben.replace("62", "-1")}\n")
    expect result_of(waiting)
      == refusal(2, `nothing was stored: line 3: "jobs[0].length": must be 0 to 65535`)
    expect (names_in_store(), store_files()) == before
  })
}

test "a put with no room for a copy of its input stores nothing" with scenarios {
  with_two_segments(() => {
    before = (names_in_store(), store_files())
    scenarios.main_host().edit_disk((edit disk) => disk.free_bytes = 10_000)
    ran = run_command("put db", "{ana_ashore}\n".repeat(each(200, 2000)))
    expect (ran.exit_code, ran.stdout) == (3, "")
    expect (names_in_store(), store_files()) == before

    // There was room for the profile itself.
    expect run_command("put db", ana_ashore).exit_code == 0
  })
}

test "a put that's killed at any point leaves no copy of its input" with scenarios {
  with_two_segments(() => {
    _ = interrupt_each_file_operation(
      prepare: () => {},
      run: () => {
        running = start_command("put db")
        running.type_text(ana)
        running.close_input()
        running.wait_for_exit(5s)
      },
      interrupt: caller => sim.kill(caller),
      check: _ => {
        expect run_command("delete db ana").exit_code == 0
        expect names_in_store() == ["000001.segment", "000002.segment", "manifest"]
      },
    )
  })
}

const feed_line = `{"id":"pNUMBER","name":"VERSION","port":"Palma","languages":[],"jobs":[{"role":"Chef","yacht":"VERSION","type":"sail","length":50,"year":2020,"months":6}],"certificates":[]}`

// The lines are all of one length, and are as `export` prints them.
fn feed_of(count: Size, version: Str, first: Size = 0) -> Text {
  line = feed_line.replace("VERSION", version) + "\n"
  List.filled_by(count, number => line.replace("NUMBER", (first + number).zero_pad(3))).join("")
}

const feed_changed = "nothing was stored: feed: the file changed after the put began"

test "a put whose file is overwritten while it waits for its turn stores nothing" with scenarios {
  with_two_segments(() => {
    scenarios.write_file("feed", feed_of(10, "Old"))
    before = (names_in_store(), store_files())
    var turn: io.Lock? = scenarios.main_host().run_function(() => io.lock("db/"))
    waiting = start_command("put db feed")
    expect waiting.wait_for_exit(1s) is none

    scenarios.write_file("feed", feed_of(100, "New", first: 10))
    scenarios.main_host().run_function(() => { _ = turn.take() })
    expect result_of(waiting) == refusal(3, feed_changed)
    expect (names_in_store(), store_files()) == before
  })
}

// What another program may leave in a file that had `feed_of(100, "Old")`, which takes several
// reads.
fn later_feeds() -> List<Text> {
  [
    feed_of(100, "New"),
    feed_of(100, "Old").replace("p099", "p100"),
    feed_of(100, "Old").replace("p000", "o000").replace("p099", "p100"),
    feed_of(150, "Old"),
    feed_of(150, "New"),
    feed_of(100, "Newer"),
    feed_of(50, "N") + feed_of(50, "Newer", first: 50),
    feed_of(50, "Old"),
    "",
  ]
}

test "a put stores one whole version of its file, or says that it changed" with scenarios {
  set_time_limit(120s)
  with_no_store(() => {
    (earlier, later, how) = (feed_of(100, "Old"), each(later_feeds()), each(Rewrite.all))
    undisturbed = interrupt_each_file_operation(
      prepare: () => {
        scenarios.main_host().run_function(() => io.remove_tree("db"))
        expect run_command("init db") == CommandResult {}
        scenarios.write_file("feed", earlier)
      },
      run: () => run_command("put db feed"),
      interrupt: _ => scenarios.main_host().run_function(() => rewrite_feed(how, later)),
      check: ran => {
        stored = run_command("export db").stdout
        if ran.exit_code == 0 {
          expect stored == earlier or stored == later
          expect ran == CommandResult { stdout: "stored {stored.lines().size} profiles\n" }
        } else {
          expect how != :by_rename
          expect (ran, stored) == (refusal(3, feed_changed), "")
          expect names_in_store() == ["manifest"]
        }
      },
    )

    expect undisturbed == CommandResult { stdout: "stored 100 profiles\n" }
    expect run_command("export db").stdout == earlier
  })
}

// Makes `db` and `other` afresh. Their segments have the same numbers, but not the same profiles.
fn make_two_stores() {
  for (store, lines) in [("db", [ana, chloe]), ("other", [ben, ana_ashore])] {
    scenarios.main_host().run_function(() => io.remove_tree("./{store}"))
    expect run_command("init {store}").exit_code == 0
    for line in lines { expect run_command("put {store}", line).exit_code == 0 }
  }
}

fn swap_stores() {
  scenarios.main_host().run_function(() => {
    io.rename("db", "aside")
    io.rename("other", "db")
    io.rename("aside", "other")
  })
}

fn with_both_exports(ran: CommandResult) -> List<CommandResult> {
  [ran, run_command("export db"), run_command("export other")]
}

test "a command keeps to one store, even if another takes its name meanwhile" with scenarios {
  set_time_limit(120s)
  with_two_segments(() => {
    command = each(Concurrent.all.map(one => Text(one.arguments)) + ["put db"])

    make_two_stores()
    swap_stores()
    if_swapped_first = with_both_exports(run_command(command, piped_update))

    make_two_stores()
    undisturbed = run_command(command, piped_update)
    swap_stores()
    if_swapped_last = with_both_exports(undisturbed)

    _ = interrupt_each_file_operation(
      prepare: make_two_stores,
      run: () => run_command(command, piped_update),
      interrupt: _ => swap_stores(),
      check: ran => {
        outcome = with_both_exports(ran)
        expect outcome == if_swapped_first or outcome == if_swapped_last
      },
    )
  })
}

test "generate prints the same valid profiles for the same seed" with scenarios {
  with_two_segments(() => {
    printed = run_command("generate 3").stdout
    ids = printed.lines().filter_map(line => json.try_decode<Profile>(line)?.id)
    expect ids == ["c0000001", "c0000002", "c0000003"]
    expect run_command("generate 3 --seed 1").stdout == printed
    expect run_command("generate 3 --seed 2").stdout != printed
  })
}
