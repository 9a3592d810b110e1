// Puts from a file that another program changes meanwhile.
import io
import server/scenarios { CommandResult, run_command, start_command }
import ../fixtures { Rewrite, rewrite_feed }
import ../main { with_no_store }
import ./helpers {
  interrupt_each_file_operation, names_in_store, refusal, result_of, store_files, with_two_segments,
}

const feed_line = `{"id":"pNUMBER","name":"VERSION","port":"Palma","languages":[],"jobs":[{"role":"Chef","yacht":"VERSION","type":"sail","length":50,"year":2020,"months":6}],"certificates":[]}`

// The lines are all of one length, and are as `export` prints them.
fn feed_of(count: Size, version: Str, first: Size = 0) -> Text {
  line = feed_line.replace("VERSION", version) + "\n"
  List.filled_by(count, number => line.replace("NUMBER", (first + number).zero_pad(3))).join("")
}

const feed_changed = "nothing was stored: feed: the file changed after the put began"

test "a put whose file is overwritten while it waits for its turn stores nothing" with scenarios {
  with_two_segments(() => {
    scenarios.write_file("feed", feed_of(10, "Old"))
    before = (names_in_store(), store_files())
    var turn: io.Lock? = scenarios.main_host().run_function(() => io.lock("db/"))
    waiting = start_command("put db feed")
    expect waiting.wait_for_exit(1s) is none

    scenarios.write_file("feed", feed_of(100, "New", first: 10))
    scenarios.main_host().run_function(() => { _ = turn.take() })
    expect result_of(waiting) == refusal(3, feed_changed)
    expect (names_in_store(), store_files()) == before
  })
}

// What another program may leave in a file that had `feed_of(100, "Old")`, which takes several
// reads.
fn later_feeds() -> List<Text> {
  [
    feed_of(100, "New"),
    feed_of(100, "Old").replace("p099", "p100"),
    feed_of(100, "Old").replace("p000", "o000").replace("p099", "p100"),
    feed_of(150, "Old"),
    feed_of(150, "New"),
    feed_of(100, "Newer"),
    feed_of(50, "N") + feed_of(50, "Newer", first: 50),
    feed_of(50, "Old"),
    "",
  ]
}

test "a put stores one whole version of its file, or says that it changed" with scenarios {
  set_time_limit(120s)
  with_no_store(() => {
    (earlier, later, how) = (feed_of(100, "Old"), each(later_feeds()), each(Rewrite.all))
    undisturbed = interrupt_each_file_operation(
      prepare: () => {
        scenarios.main_host().run_function(() => io.remove_tree("db"))
        expect run_command("init db") == CommandResult {}
        scenarios.write_file("feed", earlier)
      },
      run: () => run_command("put db feed"),
      interrupt: _ => scenarios.main_host().run_function(() => rewrite_feed(how, later)),
      check: ran => {
        stored = run_command("export db").stdout
        if ran.exit_code == 0 {
          expect stored == earlier or stored == later
          expect ran == CommandResult { stdout: "stored {stored.lines().size} profiles\n" }
        } else {
          expect how != :by_rename
          expect (ran, stored) == (refusal(3, feed_changed), "")
          expect names_in_store() == ["manifest"]
        }
      },
    )

    expect undisturbed == CommandResult { stdout: "stored 100 profiles\n" }
    expect run_command("export db").stdout == earlier
  })
}
