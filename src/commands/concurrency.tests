// Commands that run at once, and stores that change under a command.
import io
import server/scenarios { CommandResult, check_concurrent, run_command }
import ../fixtures { ana, ana_ashore, ben, chloe }
import ./helpers {
  Concurrent, interrupt_each_file_operation, piped_update, reads, refusal, restore, store_files,
  with_two_segments,
}

test "two commands at once act as if one ran after the other" (
  first: Concurrent,
  second: Concurrent,
) with scenarios {
  with_two_segments(() => check_concurrent(first.arguments, second.arguments, reads: reads))
}

test "so do a put from a pipe and any other command" with scenarios {
  set_time_limit(120s)
  with_two_segments(() => {
    other = each(Concurrent.all).arguments
    (first, second) = each(("put db", other), (other, "put db"))
    check_concurrent(first, second, reads, first_input: piped_update, second_input: piped_update)
  })
}

test "so do two puts from pipes" with scenarios {
  with_two_segments(() => {
    check_concurrent("put db", "put db", reads, first_input: piped_update, second_input: ben)
  })
}

test "a store that's made and filled during a read isn't taken for a damaged one" with scenarios {
  with_two_segments(() => {
    files = store_files()
    answer = run_command("export db")
    no_store = refusal(2, "there's no store in db; init makes one")
    _ = interrupt_each_file_operation(
      prepare: () => restore([none, none, none, none]),
      run: () => run_command("export db"),
      interrupt: _ => restore(files),
      check: ran => { expect ran == answer or ran == no_store },
    )
  })
}

// Makes `db` and `other` afresh. Their segments have the same numbers, but not the same profiles.
fn make_two_stores() {
  for (store, lines) in [("db", [ana, chloe]), ("other", [ben, ana_ashore])] {
    scenarios.main_host().run_function(() => io.remove_tree("./{store}"))
    expect run_command("init {store}").exit_code == 0
    for line in lines { expect run_command("put {store}", line).exit_code == 0 }
  }
}

fn swap_stores() {
  scenarios.main_host().run_function(() => {
    io.rename("db", "aside")
    io.rename("other", "db")
    io.rename("aside", "other")
  })
}

fn with_both_exports(ran: CommandResult) -> List<CommandResult> {
  [ran, run_command("export db"), run_command("export other")]
}

test "a command keeps to one store, even if another takes its name meanwhile" with scenarios {
  set_time_limit(120s)
  with_two_segments(() => {
    command = each(Concurrent.all.map(one => Text(one.arguments)) + ["put db"])

    make_two_stores()
    swap_stores()
    if_swapped_first = with_both_exports(run_command(command, piped_update))

    make_two_stores()
    undisturbed = run_command(command, piped_update)
    swap_stores()
    if_swapped_last = with_both_exports(undisturbed)

    _ = interrupt_each_file_operation(
      prepare: make_two_stores,
      run: () => run_command(command, piped_update),
      interrupt: _ => swap_stores(),
      check: ran => {
        outcome = with_both_exports(ran)
        expect outcome == if_swapped_first or outcome == if_swapped_last
      },
    )
  })
}
