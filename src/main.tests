// These tests run the real main on a simulated machine.
import server/scenarios { CommandResult, run_command }
import ./profile { Profile }

fn with_tool(scene: fn()) { scenarios.run(main, autostart: false, scene) }

test "generate prints the same valid profiles for the same seed" with scenarios {
  with_tool(() => {
    printed = run_command("generate 3").stdout
    ids = printed.lines().filter_map(line => json.try_decode<Profile>(line)?.id)
    expect ids == ["c0000001", "c0000002", "c0000003"]
    expect run_command("generate 3 --seed 1").stdout == printed
    expect run_command("generate 3 --seed 2").stdout != printed
  })
}
