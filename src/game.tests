import ./moves { action_of }

test "a command counts as a change only if it takes a turn, takes one back, or leaves the room" {
  var game = Game.new(0)
  for idle in [Command.undo, :restart, :go_to(0), :play(action_of('a')), :play(action_of('x'))] {
    expect not game.obey(idle)
  }

  for change in [Command.play(action_of('d')), :restart, :undo, :undo, :go_to(11)] {
    expect game.obey(change)
  }
}
