// The example in README.md.
import ./player { Player }

const readme: [u8] = embed "../../README.md"

test "README's picture is what its example shows" {
  var player = Player.on_day(7)

  // The game opens on the briefing, which ? brings up here.
  _ = player.press("?  ")
  _ = player.wait(36s)
  picture = player.press(" -").lines().join("\n")
  expect readme.contains("```text\n{picture}\n```")
}
