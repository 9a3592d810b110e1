// Pasted text, ids that can't be shown, and blank texts.
import json
import unicode
import server/scenarios { run_command }
import ../fixtures { ana }
import ./helpers {
  profile_line, refusal, run_with_bytes, store_files, with_empty_store, with_store_of,
}

const pasted: List<Text> = [
  `{"id": "ana", "name": "Ana Ruiz", "port": "Palma\u200b", "languages": ["English", "Eng\u2060lish"], "jobs": [{"role": "Chief  Engineer", "yacht": "Petrel", "type": "sail", "length": 56, "year": 2021, "months": 30}, {"role": "\ufeffChief Engineer", "yacht": "Tern", "type": "sail", "length": 52, "year": 2018, "months": 10}]}`,
  `{"id": "bo", "name": "\u1100\u1175\u11b7", "port": "Palma \u200e", "languages": ["English"], "jobs": [{"role": "Chief Engineer", "yacht": "Marlin", "type": "sail", "length": 60, "year": 2022, "months": 12}]}`,
  `{"id": "cy", "name": "\u30b1\u30f3\u30b7\u3099", "port": "Fort  Lauderdale", "jobs": [{"role": "Chef", "yacht": "Comet", "type": "motor", "length": 45, "year": 2020, "months": 24}]}`,
  `{"id": "di", "name": "\u30b1\u30f3\u30b7", "port": "Fort \u200b\u2009Lauderdale", "jobs": [{"role": "Chief\u00a0 Engineer", "yacht": "Heron", "type": "motor", "length": 40, "year": 2019, "months": 6}]}`,
  `{"id": "ed", "name": "Ed Price", "port": "\ubd80\uc0b0"}`,
  `{"id": "flo", "name": "Flo Marsh", "port": "\u1107\u116e\u1109\u1161\u11ab"}`,
]

test "pasted text is counted with what it looks like" with scenarios {
  with_store_of(pasted, () => {
    expect run_command("search db '' --count port --count language --limit 0").stdout.lines() == [
      "6 candidates, showing 0",
      "",
      "By port:",
      "  2 fort lauderdale",
      "  2 palma",
      "  2 부산",
      "",
      "By language:",
      "  2 english",
    ]
  })
}

test "pasted text is found and ranked, and comes back as it was stored" with scenarios {
  with_store_of(pasted, () => {
    text = `port=palma job(role="chief engineer" type=sail length>=50)`
    rank = "experience(role=\" chief   engi\u{200b}neer\")"
    expect run_command("search db '{text}' --rank '{rank}' --count role --limit 1").stdout.lines()
      == [
        "2 candidates, showing 1",
        "",
        "ana: Ana Ruiz of Palma\u{200b} (English, Eng\u{2060}lish)",
        "  Experience: 40 months",
        "  Chief  Engineer on Petrel (56 m, sail), 30 months from 2021",
        "  \u{feff}Chief Engineer on Tern (52 m, sail), 10 months from 2018",
        "",
        "By role:",
        "  2 chief engineer",
      ]

    expect run_command("get db bo").stdout.lines() == [
      `{"id":"bo","name":"`
        + "\u{1100}\u{1175}\u{11b7}\",\"port\":\"Palma \u{200e}"
        + `","languages":["English"],"jobs":[{"role":"Chief Engineer","yacht":"Marlin","type":"sail","length":60,"year":2022,"months":12}],"certificates":[]}`,
    ]
  })
}

test "a pasted name in parts is found by its whole letters" with scenarios {
  with_store_of(pasted, () => {
    expect run_command("search db 'name=김 or name=ケンジ' --after bo --count port").stdout.lines()
      == [
        "2 candidates, showing 1",
        "",
        "cy: ケン\u{30b7}\u{3099} of Fort  Lauderdale",
        "",
        "By port:",
        "  1 fort lauderdale",
        "  1 palma",
      ]
  })
}

const gus = `{"id": "gus", "name": "Gus Lund", "port": "Palma"}`

test "an id with direction marks is refused" with scenarios {
  with_store_of(pasted, () => {
    before = store_files()
    marked = `{"id": "\u202a+34600000001\u202c", "name": "N", "port": "Palma"}`
    expect run_command("put db", "{gus}\n{marked}\n")
      == refusal(2, "nothing was stored: line 2: {bad_id}")
    expect store_files() == before
  })
}

const bad_id = `"id": can't have an invisible or control character, or a line break`

fn is_barred_from_ids(c: Char) -> Bool {
  unicode.is_default_ignorable(c) or Int(c) is 0..=0x1f | 0x7f..=0x9f | 0x2028 | 0x2029
}

// The characters on both sides of each edge of those that are barred, spaces or unsafe to print.
fn edge_characters() -> List<Char> {
  var found: List<Char> = ['\u{301}', '\u{fffd}'], previous: Char = '\0'
  for code in 1..=0x10ffff {
    c = Char.of(u32(code)) else continue
    if is_barred_from_ids(c) != is_barred_from_ids(previous)
        or c.is_space() != previous.is_space()
        or c.is_unsafe_to_print() != previous.is_unsafe_to_print() {
      found.append([previous, c])
    }

    previous = c
  }

  found
}

test "an id is refused, or is shown so that it can be paged from and deleted by" with scenarios {
  set_time_limit(120s)
  with_empty_store(() => {
    rank = each("", "--rank 'experience()'")
    for c in edge_characters() {
      (first, second) = ("{c}a{c}", "{c}b{c}")
      ran = run_command("put db", profile_line(first, "N", "P") + profile_line(second, "N", "P"))
      expect (c, ran.exit_code) == (c, if is_barred_from_ids(c) { 2 } else { 0 })
      if ran.exit_code != 0 { continue }

      expect run_command("search db '' {rank} --limit 1").stdout.lines()[2] == "{first}: N of P"
      expect run_with_bytes("search db '' {rank} --after %", first).stdout.lines()[..3]
        == ["2 candidates, showing 1", "", "{second}: N of P"]
      for id in [first, second] {
        expect run_with_bytes("delete db %", id).stdout == "deleted 1 profile\n"
      }
    }
  })
}

test "a port of just an accent is refused as blank" with scenarios {
  with_store_of(pasted, () => {
    before = store_files()
    hal = `{"id": "hal", "name": "Hal Ito", "port": "\u0301"}`
    expect run_command("put db", "{gus}\n{hal}\n")
      == refusal(2, `nothing was stored: line 2: "port": can't be blank`)
    expect store_files() == before
  })
}

// The path of each kind of text in a profile's JSON, with the text that `ana` has there.
const texts_of_ana: List<(Text, Text)> = [
  ("id", "ana"),
  ("name", "Ana Ruiz"),
  ("port", "Palma"),
  ("languages[1]", "English"),
  ("jobs[1].role", "Second Engineer"),
  ("jobs[0].yacht", "Petrel"),
  ("certificates[0].title", "ENG1"),
  ("certificates[0].issuer", "MCA"),
]

const nothings: List<Text> = [
  " ",
  "\u{a0}",
  "\u{2028}",
  "\u{ad}",
  "\u{200b}",
  "\u{3164}",
  "\u{e0001}",
  "\u{301}",
  "\u{64e}",
]

test "any text with only accents, invisible characters and spaces is refused" with scenarios {
  with_empty_store(() => {
    blank = each(nothings) + each(nothings + [""])
    for (path, text) in texts_of_ana {
      ran = run_command("put db", ana.replace(json.quote(text), json.quote(blank)))
      expect (ran.exit_code, ran.stdout) == (2, "")
      expect ran.stderr.starts_with("crew: nothing was stored: line 1: \"{path}\": can't be blank")

      // One letter anywhere in it is enough.
      if path != "id" {
        lettered = json.quote("{blank}é{blank}")
        expect run_command("put db", ana.replace(json.quote(text), lettered)).exit_code == 0
      }
    }
  })
}
