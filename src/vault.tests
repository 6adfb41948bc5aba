import ./layout { lay_out }

test "the clerk walks on floor, but not through a wall or off the plan" {
  var vault = lay_out("@.#")
  vault.play(:walk(:east))
  expect vault.play(:walk(each(:north, :east, :south))) fails :wall
  expect vault.clerk == Spot { x: 1, y: 0 }
}
