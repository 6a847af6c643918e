test "a diary keeps its own player's last 20 entries, oldest first" {
  var diaries = Diaries.new()
  for tick in 1..=25 { diaries.add("ann", tick, :lost(:bud, :left)) }

  expect diaries.show("ann")
    == List.filled_by(20, i => "Tick {6 + i}: You left your bud.").join("\n")
  expect diaries.show("an") == "Your diary is empty."
}
