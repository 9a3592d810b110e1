// Stores with a changed, missing or outdated file.
import server/scenarios { CommandResult, run_command, start_command }
import ./helpers {
  Concurrent, bytes_of, names_in_store, reads, refusal, restore, result_of, store_files,
  store_paths, with_bit_flipped, with_two_segments,
}

const next_page = "search db 'job()' --after ana --count language"

const ranked_page = "search db 'experience()<40' --rank 'experience(type=sail)' --after ana"

test "verify notices any changed byte, and no command gives a wrong answer" with scenarios {
  set_time_limit(120s)
  with_two_segments(() => {
    path = each("db/manifest", "db/000001.segment")
    intact = bytes_of(path)
    commands =
      reads + ["get db ana", "get db chloe", "get db bea", "stats db", next_page, ranked_page]
    answers = commands.map(command => run_command(command))
    for at in 0..intact.size {
      scenarios.write_file(path, with_bit_flipped(intact, at))
      expect run_command("verify db").stderr.starts_with("crew: {path} is damaged: ")
      for i, command in commands {
        ran = run_command(command)
        expect ran == answers[i] or (ran.exit_code == 4 and ran.stdout == "")
      }
    }
  })
}

test "verify notices a file that has been cut short, or has grown" with scenarios {
  with_two_segments(() => {
    path = each("db/manifest", "db/000002.segment")
    intact = bytes_of(path)
    longer = concat([intact, "\n"])
    for size in 0..=longer.size {
      scenarios.write_file(path, longer[..size])
      expect run_command("verify db").exit_code == if size == intact.size { 0 } else { 4 }
    }
  })
}

// So damage is never copied into a new file, where a fresh checksum would hide it.
test "a change to a damaged store is refused, or writes what it would have anyway" with scenarios {
  set_time_limit(120s)
  with_two_segments(() => {
    command = each("put db update", "delete db ben", "delete db ana ben", "merge db", "init db")
    file = each(0..3)
    before = store_files()
    intact = bytes_of(store_paths[file])
    answer = run_command(command)
    expect answer.exit_code == 0
    after = store_files()

    for at in 0..intact.size {
      var damaged = copy before
      damaged[file] = with_bit_flipped(intact, at)
      restore(damaged)
      ran = run_command(command)
      if ran.exit_code == 4 {
        expect ran.stdout == "" and ran.stderr.starts_with("crew: {store_paths[file]} is damaged: ")
        expect store_files() == damaged
      } else {
        var expected = copy after
        if after[file] == before[file] { expected[file] = damaged[file] }
        expect store_paths[file] != "db/manifest"
        expect (ran, store_files()) == (answer, expected)
      }
    }
  })
}

test "damage in a later page stops an export or a merge partway" with scenarios {
  with_two_segments(() => {
    expect run_command("put db", run_command("generate 400").stdout).exit_code == 0
    everyone = run_command("export db").stdout.lines()
    path = "db/000003.segment"
    intact = bytes_of(path)
    at = intact.find_bytes("c0000150") else panic("the segment has this profile")
    scenarios.write_file(path, with_bit_flipped(intact, at))

    complaint = refusal(4, "{path} is damaged: a checksum doesn't match")
    exported = run_command("export db")
    printed = exported.stdout.lines()
    expect CommandResult { ..exported, stdout: "" } == complaint
    expect 0 < printed.size < 150 and printed == everyone[..printed.size]
    expect run_command("merge db") == complaint
    expect scenarios.read_file_bytes("db/000004.segment") is none

    scenarios.write_file(path, intact)
    expect run_command("export db").stdout.lines() == everyone
  })
}

test "a missing segment is reported, and a merge doesn't hide it" with scenarios {
  with_two_segments(() => {
    scenarios.remove_file("db/000001.segment")
    for command in ["merge db", "export db"] {
      expect run_command(command) == refusal(4, "db/000001.segment is damaged: it's missing")
    }
  })
}

test "a store that has lost its manifest is reported as damaged" with scenarios {
  with_two_segments(() => {
    scenarios.write_file("lost/000001.segment", "the only copy\n")
    for command in ["verify lost", "init lost"] {
      expect run_command(command) == refusal(4, "lost is damaged: the manifest is missing")
    }
  })
}

test "a folder with no manifest is left alone, and is damaged if it has a segment" with scenarios {
  with_two_segments(() => {
    (name, is_segment) = each(
      ("000000.segment", true),
      ("000002.segment", true),
      ("1000000.segment", true),
      ("2.segment", false),
      ("0000002.segment", false),
      ("000002.segment.bak", false),
    )

    restore([none, none, none, none])
    names: List<Text> = [".put-input", name, "notes"]
    for file in names { scenarios.write_file("db/{file}", "kept") }

    others: List<Text> = ["put db", "get db ana", "stats db", "verify db"]
    for command in Concurrent.all.map(one => Text(one.arguments)) + others {
      expected = if is_segment {
        refusal(4, "db is damaged: the manifest is missing")
      } else if command == "init db" {
        refusal(2, "db isn't a store, and isn't empty")
      } else {
        refusal(2, "there's no store in db; init makes one")
      }

      expect result_of(start_command(command)) == expected
      expect names_in_store() == names
      expect names.all(file => scenarios.read_file("db/{file}") == "kept")
    }
  })
}

// A copy that was made during a change, or a restore of the manifest alone, looks like this.
test "a manifest that's out of date doesn't cost the store its newer segments" with scenarios {
  with_two_segments(() => {
    older = bytes_of("db/manifest")
    expect run_command("put db update").exit_code == 0
    scenarios.write_file("db/manifest", older)

    before = store_files()
    ran = run_command(each("delete db nobody", "put db update", "put db", "merge db"))
    expect store_files() == before
    expect ran == refusal(4, "db/000002.segment is damaged: it's missing")
  })
}
