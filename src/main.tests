// These tests run the real main on a simulated machine, and so do those in commands/, which has a
// file for each subject.
import sim
import server/scenarios { CommandResult, HostProcess, check_concurrent, run_command, start_command }
import ./fixtures { Rewrite, ana, ana_ashore, ben, chloe, rewrite_feed }
import ./commands/helpers {
  Concurrent, interrupt_each_file_operation, names_in_store, piped_update, reads, refusal, restore,
  result_of, store_files, with_two_segments,
}

pub fn with_no_store(files: [(Str, [u8])] = [], scene: fn()) {
  scenarios.run(main, autostart: false, files: files, scene)
}

test "profiles are stored, replaced and deleted" with scenarios {
  with_two_segments(() => {
    expect run_command("init db") == CommandResult {}
    expect run_command("export db").stdout.lines() == [ana, ben, chloe]
    expect run_command("put db update").stdout == "stored 2 profiles\n"
    expect run_command("get db ana").stdout == "{ana_ashore}\n"
    expect run_command("delete db ana nobody").stdout == "deleted 1 profile\n"
    expect run_command("get db ana") == refusal(1, "there's no profile with the id ana")
  })
}

test "one bad line refuses the whole batch" with scenarios {
  with_two_segments(() => {
    expect run_command("put db", "{ana_ashore}\n{ben.replace("62", "-1")}")
      == refusal(2, `nothing was stored: line 2: "jobs[0].length": must be 0 to 65535`)
    expect run_command("put db", ben.replace("jobs", "job")).exit_code == 2
    expect run_command("export db").stdout.lines() == [ana, ben, chloe]
  })
}

test "a missing store or file is reported" with scenarios {
  with_two_segments(() => {
    expect run_command("export x") == refusal(2, "there's no store in x; init makes one")
    expect run_command("put x update") == refusal(2, "there's no store in x; init makes one")
    expect run_command("init .") == refusal(2, ". isn't a store, and isn't empty")
    expect run_command("put db x") == refusal(3, "x: no such file or folder")
  })
}

test "stats shows what a merge reclaims" with scenarios {
  with_two_segments(() => {
    expect run_command("put db update").exit_code == 0
    expect run_command("stats db").stdout.lines() == [
      "3 profiles in 2 segments",
      "segment 1: 1 live, 1 deleted",
      "segment 3: 2 live, 0 deleted",
    ]
    expect run_command("merge db") == CommandResult {}
    expect run_command("stats db").stdout.lines()
      == ["3 profiles in 1 segment", "segment 4: 3 live, 0 deleted"]
    expect run_command("verify db") == CommandResult { stdout: "verified 3 profiles\n" }
  })
}

test "a store that's made and filled during a read isn't taken for a damaged one" with scenarios {
  with_two_segments(() => {
    files = store_files()
    answer = run_command("export db")
    no_store = refusal(2, "there's no store in db; init makes one")
    _ = interrupt_each_file_operation(
      prepare: () => restore([none, none, none, none]),
      run: () => run_command("export db"),
      interrupt: _ => restore(files),
      check: ran => { expect ran == answer or ran == no_store },
    )
  })
}

test "two commands at once act as if one ran after the other" (
  first: Concurrent,
  second: Concurrent,
) with scenarios {
  with_two_segments(() => check_concurrent(first.arguments, second.arguments, reads: reads))
}

test "so do a put from a pipe and any other command" with scenarios {
  set_time_limit(120s)
  with_two_segments(() => {
    other = each(Concurrent.all).arguments
    (first, second) = each(("put db", other), (other, "put db"))
    check_concurrent(first, second, reads, first_input: piped_update, second_input: piped_update)
  })
}

test "so do two puts from pipes" with scenarios {
  with_two_segments(() => {
    check_concurrent("put db", "put db", reads, first_input: piped_update, second_input: ben)
  })
}

test "a script can delete someone while it feeds a put" with scenarios {
  with_two_segments(() => {
    waiting = start_command("put db")
    scenarios.wait(1s)
    deleting = start_command("delete db ana ben")
    expect deleting.wait_for_exit(5s) == 0

    waiting.type_text("{ana_ashore}\n")
    waiting.close_input()
    expect waiting.wait_for_exit(5s) == 0
    expect run_command("export db").stdout.lines() == [ana_ashore, chloe]
  })
}

fn start_waiting_put(so_far: Str, has_terminal: Bool = false) -> HostProcess {
  waiting = start_command("put db", has_terminal: has_terminal)
  waiting.type_text(so_far)
  expect waiting.wait_for_exit(1s) is none
  waiting
}

fn finish_put(waiting: HostProcess, rest: Str) {
  waiting.type_text(rest)
  waiting.close_input()
  expect waiting.wait_for_exit(5s) == 0
}

test "a put that waits for input holds up no command, and comes after it" with scenarios {
  with_two_segments(() => {
    command = each(Concurrent.all).arguments
    input = "{ben}\n{chloe}\n"
    before = store_files()
    answer = run_command(command)
    expect run_command("put db", input).exit_code == 0
    in_turn = reads.map(shown => run_command(shown))

    scenarios.main_host().run_function(() => io.remove_tree("db"))
    restore(before)
    sent = each(0, 9, ben.size + 1, input.size)
    waiting = start_waiting_put(input[..sent], has_terminal: each(false, true))
    expect result_of(start_command(command)) == answer
    finish_put(waiting, input[sent..])
    expect reads.map(shown => run_command(shown)) == in_turn
  })
}

test "puts that wait at once are stored in the order that their inputs end" with scenarios {
  with_two_segments(() => {
    versions = ["Split", "Genoa", "Göcek"].map(place => "{ana.replace("Palma", place)}\n")
    waiting = versions.map(version => start_waiting_put(version))
    for which in each([0, 1, 2], [2, 1, 0], [1, 2, 0]) {
      finish_put(waiting[which], "")
      expect run_command("get db ana").stdout == versions[which]
    }
  })
}

test "a put doesn't wait for input to report a missing or damaged store" with scenarios {
  with_two_segments(() => {
    for store in ["x", "."] {
      expect result_of(start_command("put {store}"))
        == refusal(2, "there's no store in {store}; init makes one")
    }

    scenarios.remove_file("db/000001.segment")
    expect result_of(start_command("put db"))
      == refusal(4, "db/000001.segment is damaged: it's missing")
  })
}

test "a put doesn't wait for more input to report a bad line" with scenarios {
  with_two_segments(() => {
    before = (names_in_store(), store_files())
    waiting = start_waiting_put("{ana_ashore}\r\n\n")
    waiting.type_text("{ben.replace("62", "-1")}\n")
    expect result_of(waiting)
      == refusal(2, `nothing was stored: line 3: "jobs[0].length": must be 0 to 65535`)
    expect (names_in_store(), store_files()) == before
  })
}

test "a put with no room for a copy of its input stores nothing" with scenarios {
  with_two_segments(() => {
    before = (names_in_store(), store_files())
    scenarios.main_host().edit_disk((edit disk) => disk.free_bytes = 10_000)
    ran = run_command("put db", "{ana_ashore}\n".repeat(each(200, 2000)))
    expect (ran.exit_code, ran.stdout) == (3, "")
    expect (names_in_store(), store_files()) == before

    // There was room for the profile itself.
    expect run_command("put db", ana_ashore).exit_code == 0
  })
}

test "a put that's killed at any point leaves no copy of its input" with scenarios {
  with_two_segments(() => {
    _ = interrupt_each_file_operation(
      prepare: () => {},
      run: () => {
        running = start_command("put db")
        running.type_text(ana)
        running.close_input()
        running.wait_for_exit(5s)
      },
      interrupt: caller => sim.kill(caller),
      check: _ => {
        expect run_command("delete db ana").exit_code == 0
        expect names_in_store() == ["000001.segment", "000002.segment", "manifest"]
      },
    )
  })
}

const feed_line = `{"id":"pNUMBER","name":"VERSION","port":"Palma","languages":[],"jobs":[{"role":"Chef","yacht":"VERSION","type":"sail","length":50,"year":2020,"months":6}],"certificates":[]}`

// The lines are all of one length, and are as `export` prints them.
fn feed_of(count: Size, version: Str, first: Size = 0) -> Text {
  line = feed_line.replace("VERSION", version) + "\n"
  List.filled_by(count, number => line.replace("NUMBER", (first + number).zero_pad(3))).join("")
}

const feed_changed = "nothing was stored: feed: the file changed after the put began"

test "a put whose file is overwritten while it waits for its turn stores nothing" with scenarios {
  with_two_segments(() => {
    scenarios.write_file("feed", feed_of(10, "Old"))
    before = (names_in_store(), store_files())
    var turn: io.Lock? = scenarios.main_host().run_function(() => io.lock("db/"))
    waiting = start_command("put db feed")
    expect waiting.wait_for_exit(1s) is none

    scenarios.write_file("feed", feed_of(100, "New", first: 10))
    scenarios.main_host().run_function(() => { _ = turn.take() })
    expect result_of(waiting) == refusal(3, feed_changed)
    expect (names_in_store(), store_files()) == before
  })
}

// What another program may leave in a file that had `feed_of(100, "Old")`, which takes several
// reads.
fn later_feeds() -> List<Text> {
  [
    feed_of(100, "New"),
    feed_of(100, "Old").replace("p099", "p100"),
    feed_of(100, "Old").replace("p000", "o000").replace("p099", "p100"),
    feed_of(150, "Old"),
    feed_of(150, "New"),
    feed_of(100, "Newer"),
    feed_of(50, "N") + feed_of(50, "Newer", first: 50),
    feed_of(50, "Old"),
    "",
  ]
}

test "a put stores one whole version of its file, or says that it changed" with scenarios {
  set_time_limit(120s)
  with_no_store(() => {
    (earlier, later, how) = (feed_of(100, "Old"), each(later_feeds()), each(Rewrite.all))
    undisturbed = interrupt_each_file_operation(
      prepare: () => {
        scenarios.main_host().run_function(() => io.remove_tree("db"))
        expect run_command("init db") == CommandResult {}
        scenarios.write_file("feed", earlier)
      },
      run: () => run_command("put db feed"),
      interrupt: _ => scenarios.main_host().run_function(() => rewrite_feed(how, later)),
      check: ran => {
        stored = run_command("export db").stdout
        if ran.exit_code == 0 {
          expect stored == earlier or stored == later
          expect ran == CommandResult { stdout: "stored {stored.lines().size} profiles\n" }
        } else {
          expect how != :by_rename
          expect (ran, stored) == (refusal(3, feed_changed), "")
          expect names_in_store() == ["manifest"]
        }
      },
    )

    expect undisturbed == CommandResult { stdout: "stored 100 profiles\n" }
    expect run_command("export db").stdout == earlier
  })
}

// Makes `db` and `other` afresh. Their segments have the same numbers, but not the same profiles.
fn make_two_stores() {
  for (store, lines) in [("db", [ana, chloe]), ("other", [ben, ana_ashore])] {
    scenarios.main_host().run_function(() => io.remove_tree("./{store}"))
    expect run_command("init {store}").exit_code == 0
    for line in lines { expect run_command("put {store}", line).exit_code == 0 }
  }
}

fn swap_stores() {
  scenarios.main_host().run_function(() => {
    io.rename("db", "aside")
    io.rename("other", "db")
    io.rename("aside", "other")
  })
}

fn with_both_exports(ran: CommandResult) -> List<CommandResult> {
  [ran, run_command("export db"), run_command("export other")]
}

test "a command keeps to one store, even if another takes its name meanwhile" with scenarios {
  set_time_limit(120s)
  with_two_segments(() => {
    command = each(Concurrent.all.map(one => Text(one.arguments)) + ["put db"])

    make_two_stores()
    swap_stores()
    if_swapped_first = with_both_exports(run_command(command, piped_update))

    make_two_stores()
    undisturbed = run_command(command, piped_update)
    swap_stores()
    if_swapped_last = with_both_exports(undisturbed)

    _ = interrupt_each_file_operation(
      prepare: make_two_stores,
      run: () => run_command(command, piped_update),
      interrupt: _ => swap_stores(),
      check: ran => {
        outcome = with_both_exports(ran)
        expect outcome == if_swapped_first or outcome == if_swapped_last
      },
    )
  })
}

test "generate prints the same valid profiles for the same seed" with scenarios {
  with_two_segments(() => {
    printed = run_command("generate 3").stdout
    ids = printed.lines().filter_map(line => json.try_decode<Profile>(line)?.id)
    expect ids == ["c0000001", "c0000002", "c0000003"]
    expect run_command("generate 3 --seed 1").stdout == printed
    expect run_command("generate 3 --seed 2").stdout != printed
  })
}
