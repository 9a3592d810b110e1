// Kills, power cuts and disks that fail.
import io
import server/scenarios { CommandResult, check_all_or_nothing, run_command }
import ../fixtures { ben }
import ./helpers { piped_update, reads, with_two_segments }

test "a put survives a kill or a failing disk whole, or not at all" with scenarios {
  with_two_segments(() => check_all_or_nothing("put db update", reads: reads))
}

test "so does a put from a pipe" with scenarios {
  with_two_segments(() => check_all_or_nothing("put db", piped_update, reads: reads))
}

test "a delete survives whole, or not at all" with scenarios {
  with_two_segments(() => check_all_or_nothing("delete db ana chloe", reads: reads))
}

test "a merge that's killed changes no answer" with scenarios {
  with_two_segments(() => {
    expect run_command("put db update").exit_code == 0
    check_all_or_nothing("merge db", reads: reads)
  })
}

test "a put that sets off a merge survives whole, or not at all" with scenarios {
  with_two_segments(() => {
    for number in 0..6 {
      expect run_command("put db", ben.replace(`"ben"`, "\"b{number}\"")).exit_code == 0
    }

    check_all_or_nothing("put db update", reads: reads)
  })
}

test "an init survives whole, or not at all" with scenarios {
  with_two_segments(() => check_all_or_nothing("init new", reads: ["export new"]))
}

test "a delete and a merge erase someone, even if the power then fails" with scenarios {
  with_two_segments(() => {
    details = ["Ana Ruiz", "ana ruiz", "Petrel", "petrel", "ENG1"]
    expect details.all(detail => scenarios.count_files_containing(detail) > 0)
    scenarios.main_host().run_function(() => io.remove("update"))

    expect run_command("delete db ana").exit_code == 0
    expect run_command("merge db") == CommandResult {}
    for detail in details {
      expect (detail, scenarios.count_files_containing(detail)) == (detail, 0)
    }
  })
}

test "a merge that succeeds has erased them, whichever change to the disk fails" with scenarios {
  with_two_segments(() => {
    expect run_command("delete db ana").exit_code == 0
    failing = each(0..20)
    scenarios.main_host().edit_disk((edit disk) => disk.failing_changes = [failing])
    exit_code = run_command("merge db").exit_code
    if exit_code == 0 {
      expect scenarios.count_files_containing("Petrel") == 0
    } else {
      expect exit_code == 3 and failing < 19  // The last one comes after the merge has ended.
    }
  })
}
