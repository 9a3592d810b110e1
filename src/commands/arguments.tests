// Bytes on the command line that may not be UTF-8.
import system
import server/scenarios { CommandResult, run_command }
import ../fixtures { ana }
import ./helpers { profile_line, restore, run_with_bytes, store_files, with_two_segments }

fn expect_not_utf8(ran: CommandResult) {
  expect (ran.exit_code, ran.stdout) == (2, "")
  expect ran.stderr.contains("UTF-8")
}

test "a query in Latin-1 is refused, and not answered" with scenarios {
  with_two_segments(() => {
    expect run_command("put db", ana.replace("Palma", "Göcek")).exit_code == 0
    text = concat([each("", "not "), "port=G", [0xf6], "cek"])
    expect_not_utf8(run_with_bytes("search db %", text))
  })
}

const commands_with_text: List<Text> = [
  `search db 'not port="'%'"'`,
  `search db '' --json --rank 'experience(role="'%'")'`,
  "search db '' --after=%",
  "search db '' --after=% --rank 'experience()'",
  "get db %",
  "delete db ana % ben",
]

// The last is valid, and is what the library puts in place of the byte 0xf6.
const byte_pieces: List<List<u8>> = [
  [0xf6],
  [0xc3],
  [0xb6],
  [0xc0, 0xaf],
  [0xed, 0xa0, 0x80],
  [0xf4, 0x90, 0x80, 0x80],
  [0xef, 0xbf, 0xbd],
  [0xf4, 0x8f, 0xbb, 0xb6],
]

test "text on the command line is refused exactly if it isn't UTF-8" with scenarios {
  with_two_segments(() => {
    command = each(commands_with_text)
    before = store_files()
    for first in byte_pieces {
      for second in byte_pieces + [[]] {
        bytes = concat(["a", first, second])
        ran = run_with_bytes(command, bytes)
        if bytes.utf8() is none {
          expect_not_utf8(ran)
          expect store_files() == before
        } else {
          expect not ran.stderr.contains("UTF-8")
          restore(before)
        }
      }
    }
  })
}

test "text on the command line means what it does in a profile" with scenarios {
  with_two_segments(() => {
    text = each("Göcek", "\u{fffd}", "\u{10fef6}")
    line = profile_line(text, "Zed", text)
    expect run_command("put db", line).exit_code == 0
    expect run_with_bytes("search db port=% --limit 0", text).stdout == "1 candidate, showing 0\n"
    expect run_with_bytes("get db %", text).stdout == line
  })
}

test "a path may be any bytes" with scenarios {
  with_two_segments(() => {
    path = concat(["G", [0xf6], "cek"])
    scenarios.write_file(system.decode_file_name(concat([path, ".feed"])), ana)
    expect run_with_bytes("init %", path) == CommandResult {}
    expect run_with_bytes("put % %.feed", path).stdout == "stored 1 profile\n"
    expect run_with_bytes("get % ana", path).stdout == "{ana}\n"
  })
}
