// These tests run the real main on a simulated machine, and so do those in commands/, which has a
// file for each subject.
import server/scenarios { CommandResult, run_command }
import ./fixtures { ana, ana_ashore, ben, chloe }
import ./commands/helpers { refusal, search_for, with_empty_store, with_two_segments }

pub fn with_no_store(files: [(Str, [u8])] = [], scene: fn()) {
  scenarios.run(main, autostart: false, files: files, scene)
}

test "profiles are stored, replaced and deleted" with scenarios {
  with_two_segments(() => {
    expect run_command("init db") == CommandResult {}
    expect run_command("export db").stdout.lines() == [ana, ben, chloe]
    expect run_command("put db update").stdout == "stored 2 profiles\n"
    expect run_command("get db ana").stdout == "{ana_ashore}\n"
    expect run_command("delete db ana nobody").stdout == "deleted 1 profile\n"
    expect run_command("get db ana") == refusal(1, "there's no profile with the id ana")
  })
}

// Ana's second version replaces her first. The other ids sort by their bytes, and not as words.
const awkward_ids: List<Text> = [
  `{"id":"ana","name":"Ana Ruiz","port":"Genoa","certificates":[{"title":"Y1","issuer":"MCA"}]}`,
  `{"id":"éa","name":"Éa Costa","port":"Split"}`,
  `{"id":"Bo","name":"Bo Lund","port":"Antibes","certificates":[{"title":"ENG1","issuer":"MCA","expires":"2027-05-31"},{"title":"AEC","issuer":"RYA","expires":"2030-01-01"}]}`,
  `{"id":"-cy","name":"Cy Marsh","port":"Göcek","jobs":[{"role":"Chef","yacht":"Tern","type":"motor","length":40,"year":2024,"months":1}],"certificates":[{"title":"Y1","issuer":"AMSA"}]}`,
  `{"id":"ana","name":"Ana Ruiz","port":"Palma","languages":["Spanish"],"jobs":[{"role":"Chief Engineer","yacht":"Petrel","type":"sail","length":56,"year":2021,"months":30}],"certificates":[{"title":"ENG1","issuer":"MCA","expires":"2027-06-01"},{"title":"Y1","issuer":"MCA","expires":"2027-05-31"}]}`,
]

test "a file with a repeated id and awkward ones goes through each command" with scenarios {
  lines = "{awkward_ids[..2].join("\n")}\r\n\n{awkward_ids[2..].join("\n")}"
  with_empty_store([("feed.jsonl", lines)], () => {
    expect run_command("put db feed.jsonl") == CommandResult { stdout: "stored 5 profiles\n" }
    expect search_for("certificate((title=eng1 or title=y1) expires>=2027-06-01)").stdout.lines()
      == [
        "2 candidates",
        "",
        "-cy: Cy Marsh of Göcek",
        "  Y1 from AMSA, never expires",
        "",
        "ana: Ana Ruiz of Palma (Spanish)",
        "  ENG1 from MCA, expires 2027-06-01",
      ]

    expect run_command("delete db -- -cy bo -cy") == CommandResult { stdout: "deleted 1 profile\n" }
    expect run_command("get db -- -cy") == refusal(1, "there's no profile with the id -cy")
    expect run_command("stats db").stdout.lines()
      == ["3 profiles in 1 segment", "segment 1: 3 live, 1 deleted"]
    expect run_command("merge db") == CommandResult {}
    expect run_command("export db").stdout.lines() == [
      `{"id":"Bo","name":"Bo Lund","port":"Antibes","languages":[],"jobs":[],"certificates":[{"title":"ENG1","issuer":"MCA","expires":"2027-05-31"},{"title":"AEC","issuer":"RYA","expires":"2030-01-01"}]}`,
      `{"id":"ana","name":"Ana Ruiz","port":"Palma","languages":["Spanish"],"jobs":[{"role":"Chief Engineer","yacht":"Petrel","type":"sail","length":56,"year":2021,"months":30}],"certificates":[{"title":"ENG1","issuer":"MCA","expires":"2027-06-01"},{"title":"Y1","issuer":"MCA","expires":"2027-05-31"}]}`,
      `{"id":"éa","name":"Éa Costa","port":"Split","languages":[],"jobs":[],"certificates":[]}`,
    ]
  })
}

test "one bad line refuses the whole batch" with scenarios {
  with_two_segments(() => {
    expect run_command("put db", "{ana_ashore}\n{ben.replace("62", "-1")}")
      == refusal(2, `nothing was stored: line 2: "jobs[0].length": must be 0 to 65535`)
    expect run_command("put db", ben.replace("jobs", "job")).exit_code == 2
    expect run_command("export db").stdout.lines() == [ana, ben, chloe]
  })
}

test "a missing store or file is reported" with scenarios {
  with_two_segments(() => {
    expect run_command("export x") == refusal(2, "there's no store in x; init makes one")
    expect run_command("put x update") == refusal(2, "there's no store in x; init makes one")
    expect run_command("init .") == refusal(2, ". isn't a store, and isn't empty")
    expect run_command("put db x") == refusal(3, "x: no such file or folder")
  })
}

test "stats shows what a merge reclaims" with scenarios {
  with_two_segments(() => {
    expect run_command("put db update").exit_code == 0
    expect run_command("stats db").stdout.lines() == [
      "3 profiles in 2 segments",
      "segment 1: 1 live, 1 deleted",
      "segment 3: 2 live, 0 deleted",
    ]
    expect run_command("merge db") == CommandResult {}
    expect run_command("stats db").stdout.lines()
      == ["3 profiles in 1 segment", "segment 4: 3 live, 0 deleted"]
    expect run_command("verify db") == CommandResult { stdout: "verified 3 profiles\n" }
  })
}

test "generate prints the same valid profiles for the same seed" with scenarios {
  with_two_segments(() => {
    printed = run_command("generate 3").stdout
    ids = printed.lines().filter_map(line => json.try_decode<Profile>(line)?.id)
    expect ids == ["c0000001", "c0000002", "c0000003"]
    expect run_command("generate 3 --seed 1").stdout == printed
    expect run_command("generate 3 --seed 2").stdout != printed
  })
}
