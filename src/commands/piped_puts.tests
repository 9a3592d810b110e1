// Puts from a pipe or a terminal, which wait for their input and copy it.
import io
import sim
import server/scenarios { HostProcess, run_command, start_command }
import ../fixtures { ana, ana_ashore, ben, chloe }
import ./helpers {
  Concurrent, interrupt_each_file_operation, names_in_store, reads, refusal, restore, result_of,
  store_files, with_two_segments,
}

test "a script can delete someone while it feeds a put" with scenarios {
  with_two_segments(() => {
    waiting = start_command("put db")
    scenarios.wait(1s)
    deleting = start_command("delete db ana ben")
    expect deleting.wait_for_exit(5s) == 0

    waiting.type_text("{ana_ashore}\n")
    waiting.close_input()
    expect waiting.wait_for_exit(5s) == 0
    expect run_command("export db").stdout.lines() == [ana_ashore, chloe]
  })
}

fn start_waiting_put(so_far: Str, has_terminal: Bool = false) -> HostProcess {
  waiting = start_command("put db", has_terminal: has_terminal)
  waiting.type_text(so_far)
  expect waiting.wait_for_exit(1s) is none
  waiting
}

fn finish_put(waiting: HostProcess, rest: Str) {
  waiting.type_text(rest)
  waiting.close_input()
  expect waiting.wait_for_exit(5s) == 0
}

test "a put that waits for input holds up no command, and comes after it" with scenarios {
  with_two_segments(() => {
    command = each(Concurrent.all).arguments
    input = "{ben}\n{chloe}\n"
    before = store_files()
    answer = run_command(command)
    expect run_command("put db", input).exit_code == 0
    in_turn = reads.map(shown => run_command(shown))

    scenarios.main_host().run_function(() => io.remove_tree("db"))
    restore(before)
    sent = each(0, 9, ben.size + 1, input.size)
    waiting = start_waiting_put(input[..sent], has_terminal: each(false, true))
    expect result_of(start_command(command)) == answer
    finish_put(waiting, input[sent..])
    expect reads.map(shown => run_command(shown)) == in_turn
  })
}

test "puts that wait at once are stored in the order that their inputs end" with scenarios {
  with_two_segments(() => {
    versions = ["Split", "Genoa", "Göcek"].map(place => "{ana.replace("Palma", place)}\n")
    waiting = versions.map(version => start_waiting_put(version))
    for which in each([0, 1, 2], [2, 1, 0], [1, 2, 0]) {
      finish_put(waiting[which], "")
      expect run_command("get db ana").stdout == versions[which]
    }
  })
}

test "a put doesn't wait for input to report a missing or damaged store" with scenarios {
  with_two_segments(() => {
    for store in ["x", "."] {
      expect result_of(start_command("put {store}"))
        == refusal(2, "there's no store in {store}; init makes one")
    }

    scenarios.remove_file("db/000001.segment")
    expect result_of(start_command("put db"))
      == refusal(4, "db/000001.segment is damaged: it's missing")
  })
}

test "a put doesn't wait for more input to report a bad line" with scenarios {
  with_two_segments(() => {
    before = (names_in_store(), store_files())
    waiting = start_waiting_put("{ana_ashore}\r\n\n")
    waiting.type_text("{ben.replace("62", "-1")}\n")
    expect result_of(waiting)
      == refusal(2, `nothing was stored: line 3: "jobs[0].length": must be 0 to 65535`)
    expect (names_in_store(), store_files()) == before
  })
}

test "a put with no room for a copy of its input stores nothing" with scenarios {
  with_two_segments(() => {
    before = (names_in_store(), store_files())
    scenarios.main_host().edit_disk((edit disk) => disk.free_bytes = 10_000)
    ran = run_command("put db", "{ana_ashore}\n".repeat(each(200, 2000)))
    expect (ran.exit_code, ran.stdout) == (3, "")
    expect (names_in_store(), store_files()) == before

    // There was room for the profile itself.
    expect run_command("put db", ana_ashore).exit_code == 0
  })
}

test "a put that's killed at any point leaves no copy of its input" with scenarios {
  with_two_segments(() => {
    _ = interrupt_each_file_operation(
      prepare: () => {},
      run: () => {
        running = start_command("put db")
        running.type_text(ana)
        running.close_input()
        running.wait_for_exit(5s)
      },
      interrupt: caller => sim.kill(caller),
      check: _ => {
        expect run_command("delete db ana").exit_code == 0
        expect names_in_store() == ["000001.segment", "000002.segment", "manifest"]
      },
    )
  })
}
