// Searches, their pages, and the mistakes that are refused.
import shlex
import server/scenarios { CommandResult, run_command }
import ./helpers { refusal, search_for, with_two_segments }

const engineer_search = `search db 'job(role="chief engineer" type=sail length>=50)'`

test "someone who did each part on a different boat isn't found" with scenarios {
  with_two_segments(() => {
    expect run_command(engineer_search).stdout.lines() == [
      "1 candidate",
      "",
      "ana: Ana Ruiz of Palma (Spanish, English)",
      "  Chief Engineer on Petrel (56 m, sail), 30 months from 2021",
    ]

    apart = `search db 'job(role="chief engineer") job(type=sail length>=50)' --limit 0`
    expect run_command(apart).stdout == "2 candidates, showing 0\n"
    expect run_command("search db type=sail")
      == refusal(2, "column 1 of the query: type has to go inside job(…)")
  })
}

test "a replaced profile isn't found by its old jobs" with scenarios {
  with_two_segments(() => {
    expect run_command("put db update").exit_code == 0
    expect run_command(engineer_search) == CommandResult { stdout: "0 candidates\n" }
  })
}

test "results come a page at a time, as text or as JSON" with scenarios {
  with_two_segments(() => {
    certified = "search db 'certificate(expires>=2028-03-01)' --limit 1"
    expect run_command(certified).stdout.lines() == [
      "2 candidates, showing 1",
      "",
      "ana: Ana Ruiz of Palma (Spanish, English)",
      "  ENG1 from MCA, expires 2028-03-01",
    ]

    expect run_command("{certified} --after ana").stdout
      .ends_with("  Yachtmaster from RYA, never expires\n")
    expect run_command("{certified} --after ana --json").stdout.lines() == [
      `{"total":2,"candidates":[{"id":"chloe","name":"Chloé Moreau","port":"Antibes","languages":["French"],"matching_jobs":[],"matching_certificates":[{"title":"Yachtmaster","issuer":"RYA"}]}],"counts":{}}`,
    ]
  })
}

test "a mistyped search is refused, and not answered" with scenarios {
  with_two_segments(() => {
    (text, column) = each(
      ("job(role=chef, type=sail)", 10),
      ("not port='palma'", 10),
      ("port=palma,antibes", 6),
      ("port=“palma”", 6),
      ("job(role=chief*)", 10),
      ("port= or job()", 7),
    )

    refused = refusal(2, "column {column} of the query: this value needs straight double quotes")
    expect search_for(text) == refused
    expect run_command(shlex.join(["search", "db", text, "--json"])) == refused
  })
}

const punctuated: List<Text> = [
  `{"id":"ana","name":"Ana Ruiz","port":"Palma, Mallorca","languages":["Spanish"],"jobs":[{"role":"Chef","yacht":"Salt & Light","type":"sail","length":56,"year":2021,"months":30}]}`,
  `{"id":"bo","name":"O'Neil","port":"Palma","languages":["English"],"jobs":[{"role":"Chef","yacht":"Or","type":"motor","length":40,"year":2019,"months":12},{"role":"Deckhand","yacht":"Petrel","type":"sail","length":30,"year":2017,"months":6}]}`,
  `{"id":"cy","name":"Cy Marsh","port":"Palma","jobs":[{"role":"Chef","yacht":"Or","type":"motor","length":40,"year":2022,"months":8}]}`,
]

test "punctuation and keywords are found in quotes, and an apostrophe without" with scenarios {
  with_two_segments(() => {
    expect run_command("put db", punctuated.join("\n")).stdout == "stored 3 profiles\n"
    text = `(name=o'neil or port="Palma, Mallorca") job(yacht="or" or yacht="salt & light")`
    expect search_for(text).stdout.lines() == [
      "2 candidates",
      "",
      "ana: Ana Ruiz of Palma, Mallorca (Spanish)",
      "  Chef on Salt & Light (56 m, sail), 30 months from 2021",
      "",
      "bo: O'Neil of Palma (English)",
      "  Chef on Or (40 m, motor), 12 months from 2019",
    ]
  })
}
