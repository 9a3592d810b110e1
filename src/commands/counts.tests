// Counts by language, port and role.
import server/scenarios { run_command }
import ../fixtures { ana_ashore }
import ./experience { captains }
import ./helpers { refusal, with_store_of, with_two_segments }

// Ben has two matching jobs, and lists English twice.
test "counts have each candidate once, whether or not they're shown" with scenarios {
  with_two_segments(() => {
    options = "--limit 0 --count language --count port --count language"
    expect run_command(`search db 'job(role="chief engineer")' ` + options).stdout.lines() == [
      "2 candidates, showing 0",
      "",
      "By language:",
      "  2 english",
      "  1 spanish",
      "",
      "By port:",
      "  1 antibes",
      "  1 palma",
    ]
  })
}

// Bo was a purser only in the version that his second one replaces.
const mixed_crew: List<Text> = [
  `{"id":"bo","name":"Bo Lund","port":"Antibes","jobs":[{"role":"Purser","yacht":"Marlin","type":"sail","length":60,"year":2020,"months":40}]}`,
  `{"id":"ana","name":"Ana Ruiz","port":"Palma","languages":["Spanish"],"jobs":[{"role":"Captain","yacht":"Petrel","type":"sail","length":56,"year":2023,"months":20},{"role":"Bosun","yacht":"Heron","type":"sail","length":50,"year":2019,"months":12},{"role":"Deckhand","yacht":"Tern","type":"motor","length":30,"year":2017,"months":6}]}`,
  `{"id":"cy","name":"Cy Marsh","port":"Palma","jobs":[{"role":"Chéf","yacht":"Zephyr","type":"sail","length":52,"year":2024,"months":10}]}`,
  `{"id":"di","name":"Di Costa","port":"Genoa","certificates":[{"title":"ENG1","issuer":"MCA"}]}`,
  `{"id":"ed","name":"Ed Price","port":"Palma","jobs":[{"role":"Deckhand","yacht":"Swift","type":"motor","length":35,"year":2022,"months":19}]}`,
  `{"id":"bo","name":"Bo Lund","port":"Antibes","jobs":[{"role":"CAPTAIN","yacht":"Marlin","type":"sail","length":60,"year":2022,"months":40},{"role":"Chef","yacht":"Comet","type":"motor","length":45,"year":2018,"months":24}]}`,
]

test "roles are counted by the jobs that are shown" with scenarios {
  with_store_of(mixed_crew, () => {
    expect run_command("search db 'job(type=sail length>=50)' --count role").stdout.lines() == [
      "3 candidates",
      "",
      "ana: Ana Ruiz of Palma (Spanish)",
      "  Captain on Petrel (56 m, sail), 20 months from 2023",
      "  Bosun on Heron (50 m, sail), 12 months from 2019",
      "",
      "bo: Bo Lund of Antibes",
      "  CAPTAIN on Marlin (60 m, sail), 40 months from 2022",
      "",
      "cy: Cy Marsh of Palma",
      "  Chéf on Zephyr (52 m, sail), 10 months from 2024",
      "",
      "By role:",
      "  2 captain",
      "  1 bosun",
      "  1 chef",
    ]
  })
}

test "counts come in the order that they're asked for" with scenarios {
  with_store_of(mixed_crew, () => {
    expect run_command("search db 'job()' --count role --count port --limit 0").stdout.lines() == [
      "4 candidates, showing 0",
      "",
      "By role:",
      "  2 captain",
      "  2 chef",
      "  2 deckhand",
      "  1 bosun",
      "",
      "By port:",
      "  3 palma",
      "  1 antibes",
    ]
  })
}

test "role counts cover every page, and a rank brings in no jobs" with scenarios {
  with_store_of(mixed_crew, () => {
    page = "--rank 'experience(role=captain)' --after bo --limit 1"
    ran = run_command("search db 'experience(type=motor)>=6' {page} --count role")
    expect ran.stdout.lines() == [
      "3 candidates, showing 1",
      "",
      "ana: Ana Ruiz of Palma (Spanish)",
      "  Experience: 20 months",
      "  Deckhand on Tern (30 m, motor), 6 months from 2017",
      "",
      "By role:",
      "  2 deckhand",
      "  1 chef",
    ]
  })
}

test "a job under not, or in an alternative that fails, isn't counted" with scenarios {
  with_store_of(mixed_crew, () => {
    text = "(job(role=captain) port=antibes) or not job(role=chef)"
    ran = run_command("search db '{text}' --count port --count role --limit 0 --json")
    expect ran.stdout.lines() == [
      `{"total":4,"candidates":[],"counts":{"port":[{"value":"palma","candidates":2},{"value":"antibes","candidates":1},{"value":"genoa","candidates":1}],"role":[{"value":"captain","candidates":1}]}}`,
    ]
  })
}

test "if no job matched, there are no roles" with scenarios {
  with_store_of(mixed_crew, () => {
    expect run_command("search db port=palma --count role --limit 0").stdout
      == "3 candidates, showing 0\n"
    ran = run_command("search db 'certificate(title=eng1)' --count role --limit 0 --json")
    expect ran.stdout.lines() == [`{"total":1,"candidates":[],"counts":{"role":[]}}`]
  })
}

// Ana and Ed were each captain twice, and Bo and Cy once.
test "a candidate counts once under a role, and not at all once they're gone" with scenarios {
  with_store_of(captains, () => {
    by_role = "search db 'job() experience()>0' --count role --limit 0"
    expect run_command(by_role).stdout
      == "4 candidates, showing 0\n\nBy role:\n  4 captain\n  1 bosun\n  1 deckhand\n"

    expect run_command("delete db cy").exit_code == 0
    expect run_command("put db", ana_ashore).exit_code == 0
    left = "2 candidates, showing 0\n\nBy role:\n  2 captain\n"
    expect run_command(by_role).stdout == left
    expect run_command("merge db").exit_code == 0
    expect run_command(by_role).stdout == left
  })
}

test "the help and a refusal list what can be counted" with scenarios {
  with_two_segments(() => {
    expect run_command("search --help").stdout.contains("(one of language, port, role)")
    expect run_command("search db '' --count yacht")
      == refusal(2, "--count has to be one of language, port, role (see --help)")
  })
}
