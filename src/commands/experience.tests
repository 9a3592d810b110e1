// Sums of experience, in a query and as a rank.
import server/scenarios { run_command }
import ../fixtures { ana }
import ./helpers { refusal, search_for, with_store_of, with_two_segments }

// Bo's second version replaces his first, and Ed has the same job twice.
pub const captains: List<Text> = [
  `{"id":"bo","name":"Bo Lund","port":"Antibes","languages":["English"],"jobs":[{"role":"Captain","yacht":"Marlin","type":"motor","length":60,"year":2018,"months":90}]}`,
  `{"id":"ed","name":"Ed Price","port":"Palma","jobs":[{"role":"Captain","yacht":"Swift","type":"sail","length":35,"year":2022,"months":19},{"role":"Captain","yacht":"Swift","type":"sail","length":35,"year":2022,"months":19}]}`,
  `{"id":"ana","name":"Ana Ruiz","port":"Palma","languages":["Spanish"],"jobs":[{"role":"Captain","yacht":"Petrel","type":"sail","length":56,"year":2023,"months":20},{"role":"Captain","yacht":"Tern","type":"motor","length":45,"year":2021,"months":18},{"role":"Deckhand","yacht":"Heron","type":"sail","length":30,"year":2019,"months":12}]}`,
  `{"id":"cy","name":"Cy Marsh","port":"Palma","jobs":[{"role":"Captain","yacht":"Comet","type":"sail","length":40,"year":2024,"months":1},{"role":"Bosun","yacht":"Zephyr","type":"sail","length":50,"year":2019,"months":48}]}`,
  `{"id":"di","name":"Di Costa","port":"Genoa","certificates":[{"title":"ENG1","issuer":"MCA"}]}`,
  `{"id":"bo","name":"Bo Lund","port":"Antibes","languages":["English"],"jobs":[{"role":"Captain","yacht":"Marlin","type":"motor","length":60,"year":2022,"months":40}]}`,
]

test "experience adds up the jobs on several boats" with scenarios {
  with_store_of(captains, () => {
    expect run_command("search db 'experience(role=captain)>=38' --count port").stdout.lines() == [
      "3 candidates",
      "",
      "ana: Ana Ruiz of Palma (Spanish)",
      "  Captain on Petrel (56 m, sail), 20 months from 2023",
      "  Captain on Tern (45 m, motor), 18 months from 2021",
      "",
      "bo: Bo Lund of Antibes (English)",
      "  Captain on Marlin (60 m, motor), 40 months from 2022",
      "",
      "ed: Ed Price of Palma",
      "  Captain on Swift (35 m, sail), 19 months from 2022",
      "  Captain on Swift (35 m, sail), 19 months from 2022",
      "",
      "By port:",
      "  2 palma",
      "  1 antibes",
    ]
  })
}

test "someone with no such job has no experience" with scenarios {
  with_store_of(captains, () => {
    text = "experience(role=captain type=sail) < 12 not experience()=40"
    expect search_for(text).stdout.lines() == [
      "2 candidates",
      "",
      "cy: Cy Marsh of Palma",
      "  Captain on Comet (40 m, sail), 1 month from 2024",
      "",
      "di: Di Costa of Genoa",
    ]
  })
}

test "experience shows the jobs that it added, only if it helped" with scenarios {
  with_two_segments(() => {
    expect run_command("put db", ana.replace(`"months":30`, `"months":0`)).exit_code == 0
    found = "1 candidate\n\nana: Ana Ruiz of Palma (Spanish, English)\n"
    for text in ["experience(type=sail)<1", "experience(type=sail)=0 job(length=56)"] {
      expect search_for("port=palma {text}").stdout
        == "{found}  Chief Engineer on Petrel (56 m, sail), 0 months from 2021\n"
    }

    for text in ["or experience()>99", "not experience()>99", "or experience()>0 port=split"] {
      expect search_for("port=palma {text}").stdout == found
    }
  })
}

const as_captain = "--rank 'experience(role=captain)'"

test "ranking orders all the matches, and then the limit applies" with scenarios {
  with_store_of(captains, () => {
    ran = run_command("search db 'job(length>=50)' {as_captain} --limit 2 --count port")
    expect ran.stdout.lines() == [
      "3 candidates, showing 2",
      "",
      "bo: Bo Lund of Antibes (English)",
      "  Experience: 40 months",
      "  Captain on Marlin (60 m, motor), 40 months from 2022",
      "",
      "ana: Ana Ruiz of Palma (Spanish)",
      "  Experience: 38 months",
      "  Captain on Petrel (56 m, sail), 20 months from 2023",
      "",
      "By port:",
      "  2 palma",
      "  1 antibes",
    ]
  })
}

test "a sum may be larger than any number in a query" with scenarios {
  with_store_of(captains, () => {
    expect run_command("put db", captains[1].replace(":19", ":65535")).exit_code == 0
    command = "search db 'not experience()<=65535' {as_captain}"
    expect run_command(command).stdout.lines()
      == ["1 candidate", "", "ed: Ed Price of Palma", "  Experience: 131,070 months"]
    expect run_command("{command} --json").stdout.contains(`,"experience":131070}]`)
  })
}

test "a mistake in a rank is reported with its column" with scenarios {
  with_store_of(captains, () => {
    expect run_command("search db '' --rank ''")
      == refusal(2, "column 1 of --rank: expected experience(…)")
    expect run_command("search db port=palma --rank 'experience(type=steam)'")
      == refusal(2, "column 17 of --rank: expected sail or motor")
  })
}

test "a ranked page starts after someone, whether or not they match" with scenarios {
  with_store_of(captains, () => {
    expect run_command("search db '' {as_captain} --after ana").stdout.lines() == [
      "5 candidates, showing 3",
      "",
      "ed: Ed Price of Palma",
      "  Experience: 38 months",
      "",
      "cy: Cy Marsh of Palma",
      "  Experience: 1 month",
      "",
      "di: Di Costa of Genoa",
      "  Experience: 0 months",
    ]

    options = "{as_captain} --after bo --limit 1 --json"
    expect run_command("search db 'experience(not role=captain)>0' {options}").stdout.lines() == [
      `{"total":2,"candidates":[{"id":"ana","name":"Ana Ruiz","port":"Palma","languages":["Spanish"],"matching_jobs":[{"role":"Deckhand","yacht":"Heron","type":"sail","length":30,"year":2019,"months":12}],"matching_certificates":[],"experience":38}],"counts":{}}`,
    ]
  })
}

test "a ranked page goes by that person's profile as it's now stored" with scenarios {
  with_store_of(captains, () => {
    expect run_command("put db", captains[0].replace(":90", ":1")).exit_code == 0
    expect run_command("search db '' {as_captain} --after bo --limit 1").stdout.lines()
      == ["5 candidates, showing 1", "", "cy: Cy Marsh of Palma", "  Experience: 1 month"]
  })
}

test "only a ranked page can't start after an unknown or deleted id" with scenarios {
  with_store_of(captains, () => {
    expect run_command("delete db cy").exit_code == 0
    id = each("zed", "cy", "Ana")
    command = "search db '' --after {id} {each("", "--json", "--limit 0")}"
    expect run_command("{command} {as_captain}")
      == refusal(2, "--after: there's no profile with the id {id}")
    expect run_command(command).exit_code == 0
  })
}
