// The settings that the server refuses to start with.
import keys { FakeKeys }
import server/scenarios
import /src/main

test "the server won't start with an admin's token that could be guessed"
    with scenarios,
      Keys, KeyChecks = FakeKeys.with_keys([("ADMIN_TOKEN", "only 15 letters".bytes)]) {
  scenarios.run(main.main, autostart: false, () => {
    ended = scenarios.run_command("")
    expect ended.exit_code == 2 and ended.stderr.contains("under 16 bytes")
  })
}
