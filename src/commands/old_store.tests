// A store that an earlier build wrote.
import json
import shlex
import server/scenarios { CommandResult, run_command }
import ../main { with_no_store }
import ../search
import ./helpers { bytes_of, profile_line, refusal, run_with_bytes, search_for, with_bit_flipped }

// The build of commit 3a8c535 wrote this store, by its own rules for ids and for text. It has the
// first two of `old_profiles` in one segment, and the rest in another.
const old_store = embed "../../test/old_store/"

const old_profiles: List<(Text, Text, Text)> = [
  ("ana", "Ana Ruiz", "Göcek"),
  ("\u{202a}+34600000001\u{202c}", "Bo Lund", "Gocek\u{200e}"),
  ("cy", "\u{1100}\u{1175}\u{11b7}", "Gocek\u{200b}"),
  ("di", "Di Costa", "\u{301}"),
  ("ed", "Ed Price", "\u{200b}"),
]

fn with_old_store(scene: fn()) {
  with_no_store(() => {
    for (name, contents) in old_store { scenarios.write_file("db/{name}", contents) }
    scene()
  })
}

fn names_found(query: Str) -> List<Text> {
  printed = run_command(shlex.join(["search", "db", query, "--json"])).stdout
  (json.try_decode<search.Results>(printed) else panic("the search is answered")).candidates.map(
    candidate => Text(candidate.name)
  )
}

const needs_merge = "db was indexed by older rules for matching text; merge it"

test "an old store needs one merge, and only for the values whose matching changed" with scenarios {
  with_old_store(() => {
    expect names_found("port=gocek") == ["Ana Ruiz", "Bo Lund"]
    expect run_command("verify db") == refusal(4, needs_merge)

    expect run_command("merge db") == CommandResult {}
    expect names_found("port=gocek") == ["Ana Ruiz", old_profiles[2].1, "Bo Lund"]
    expect names_found("name=김") == [old_profiles[2].1]
    expect run_command("verify db") == CommandResult { stdout: "verified 5 profiles\n" }
    expect run_command("export db").stdout
      == old_profiles.sorted().map(((id, name, place)) => profile_line(id, name, place)).join("")
  })
}

test "an old store with no such value needs no merge" with scenarios {
  with_old_store(() => {
    expect run_command("delete db cy di ed").exit_code == 0
    expect run_command("stats db").stdout.lines()[1..] == ["segment 1: 2 live, 0 deleted"]
    expect run_command("verify db") == CommandResult { stdout: "verified 2 profiles\n" }
  })
}

test "an old id that a put would refuse still works, as --json gives it" with scenarios {
  with_old_store(() => {
    if each(false, true) { expect run_command("merge db") == CommandResult {} }
    printed = run_command(`search db 'name="bo lund"' --json`).stdout
    id = json.decode<search.Results>(printed).candidates[0].id
    expect run_with_bytes("get db %", id).stdout == profile_line(id, "Bo Lund", "Gocek\u{200e}")
    expect run_with_bytes("search db '' --rank 'experience()' --after %", id).stdout
      == "5 candidates, showing 0\n"
    expect run_command(`search db 'name="bo lund"'`).stdout.lines()[2]
      == "\u{fffd}+34600000001\u{fffd}: Bo Lund of Gocek\u{fffd}"
    expect run_with_bytes("delete db %", id).stdout == "deleted 1 profile\n"
  })
}

test "an old text that's only a zero-width space or an accent is found in quotes" with scenarios {
  with_old_store(() => {
    expect names_found("port=\"\u{301}\"") == ["Di Costa"]
    expect run_command("merge db") == CommandResult {}
    expect search_for("port=\"{each("\u{200b}", "\u{301}")}\"").stdout
      == "2 candidates\n\ndi: Di Costa of \u{301}\n\ned: Ed Price of \u{200b}\n"
  })
}

test "damage to an old store isn't taken for the need to merge" with scenarios {
  with_old_store(() => {
    path = each("db/000001.segment", "db/000002.segment")
    intact = bytes_of(path)
    for at in 0..intact.size {
      scenarios.write_file(path, with_bit_flipped(intact, at))
      expect run_command("verify db") == refusal(4, "{path} is damaged: a checksum doesn't match")
    }
  })
}
