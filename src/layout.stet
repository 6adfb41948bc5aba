// Turns a drawing of a room into a Vault. Drawings are part of the program, so a mistake in one is
// a panic.
import ./plan { Plan, Spot, Tile }
import ./vault { Vault }

// In a drawing, # is a wall, a dot is bare floor and @ is the clerk.
pub fn lay_out(drawing: Str) -> Vault {
  var rows = List<List<Tile>>(), clerks = List<Spot>()
  for y, line in drawing.lines() {
    var row = List<Tile>()
    for x, mark in line.char_list() {
      if mark == '@' { clerks.push(Spot { x, y }) }
      row.push(if mark == '#' { :wall } else { :floor })
    }

    rows.push(row)
  }

  [clerk] = clerks else panic("a room has one clerk")
  Vault.new(Plan { rows }, clerk)
}
