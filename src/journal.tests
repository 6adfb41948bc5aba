import ./game { GivenUp, Visit }
import ./moves { command_of }
import ./random_play { Step }
import ./saves { journal_of, sealed, unsealed, with_zeros }
import ./solutions { solutions }

// Plays the keys, and adds those that are changes to the journal.
fn play(edit game: Game, edit journal: Journal, keys: Str) {
  for key in keys.chars {
    command = command_of(key, game)
    if game.obey(command) { journal.add(command) }
  }
}

// A save in the first version of the format, with every kind of command.
const first_save: [u8] = embed "golden/first.save"
const first_keys = "dd rsnds dedddxpuuaw"

test "the format hasn't changed, so earlier saves still open" {
  var game = Game.new(0), journal = Journal.new()
  play(edit game, edit journal, first_keys)
  expect sealed(journal) == first_save and Journal.read(first_save).replay() == game
}

// A save from before there was a B. It has two finishes that tie, and the first was all undone.
const save_before_b: [u8] = embed "golden/before_b.save"

test "a save from before there was a B has its best finish, and B adds just one record to it" {
  var journal = Journal.read(save_before_b), game = journal.replay()
  expect game.room_index == 11
  play(edit game, edit journal, "nb")
  expect game.attempt().turns == journal_of("da{solutions[0]}").replay().attempt().turns
  expect sealed(journal).size == save_before_b.size + 2 * record_size
  expect journal.records.last() == 'V' and Journal.read(sealed(journal)).replay() == game
}

test "every command is read back as itself" (command: Command) {
  var journal = Journal.new()
  journal.add(command)
  expect Journal.read(sealed(journal)) == journal and command_in(journal.records) == command
}

test "an empty file is a new game, and any other needs the title" {
  expect Journal.read([]).replay() == Game.new(0)
  expect Journal.read(
    each("hello", "\n", "\x00", "The Bag Collector, save 2\n").bytes
  ) fails :not_a_save
}

test "a save is refused if any bit of it changes, unless that makes a gap after the seal" {
  journal = journal_of(first_keys)
  sealed_size = each(0, journal.records.size)
  file = header(sealed_size) + journal.records
  for at in 0..file.size {
    for bit in 0..8 {
      var changed = copy file
      changed[at] ^= u8(1 << bit)
      if changed[at] == 0 and at >= header_size + sealed_size {
        whole_records = (at - header_size) / record_size
        expect Journal.read(changed).records == journal.records[..whole_records * record_size]
      } else {
        expect Journal.read(changed) fails Flaw(_)
      }
    }
  }
}

test "a gap doesn't excuse other damage to its own record, or to an earlier one" {
  var body = copy journal_of("dd ").records
  body[7] = 0
  body[each(0, 4, 5, 6, 8, 9)] ^= 0x80
  expect Journal.read(header(0) + body) fails :damaged
}

test "a sealed save is refused if it's cut short anywhere, or zeros cover its end" {
  for size in 1..first_save.size {
    expect Journal.read(first_save[..size]) fails Flaw(_)
    expect Journal.read(with_zeros(first_save, size, first_save.size - size)) fails Flaw(_)
  }
}

test "a save is refused if records are dropped, repeated or swapped, or something follows it" {
  records = journal_of("dd ").records
  (a, b, c) = (records[..5], records[5..10], records[10..])
  body =
    each(b + c, a + c, a + b + b + c, a + c + b, concat([records, "x"]), concat([records, "hello"]))
  expect Journal.read(header(0) + body) fails :damaged
}

test "a write that was interrupted loses only what it hadn't finished" {
  earlier = journal_of("dd")
  records = journal_of("dd sa").records
  zeros = List.filled(each(0, 1, 4096), u8(0))
  for size in earlier.records.size..=records.size {
    found = Journal.read(header(earlier.records.size) + records[..size] + zeros)
    expect found.records == records[..size - size % record_size]
  }
}

test "a gap of zeros ends the records that weren't sealed, and damages those that were" {
  body = with_zeros(journal_of("dd sa").records, 10, 5)
  expect Journal.read(header(10) + body) == journal_of("dd")
  expect Journal.read(header(each(15, 25)) + body) fails :damaged
}

// Few enough records that the gaps often overlap, and start on either side of the seal.
type Commands = List<Command> where it.size <= 12

test "any gaps open at the last whole change before them, unless they reach a sealed one" (
  played: Commands,
  sealed_count: u8,
  gaps: List<(u8, u8)>,
) {
  var journal = Journal.new()
  for command in played { journal.add(command) }
  records = journal.records
  sealed_size = Int(sealed_count) % (played.size + 1) * record_size

  var body = copy records
  for (start, length) in gaps {
    for at in Int(start)..min(Int(start) + Int(length) % 12, body.size) { body[at] = 0 }
  }

  var intact = 0
  while intact < records.size and body[intact] == records[intact] { intact += 1 }
  file = header(sealed_size) + body
  if intact < sealed_size {
    expect Journal.read(file) fails :damaged
  } else {
    expect Journal.read(file).records == records[..intact - intact % record_size]
  }
}

test "a gap of any length opens, wherever it is in records that weren't sealed" {
  records = journal_of(first_keys).records
  for start in 0..records.size {
    for end in start + 1..=records.size {
      body = with_zeros(records, start, end - start)
      first_lost = start + (records[start..end].find_where(byte => byte != 0) else continue)
      expect Journal.read(header(0) + body).records
        == records[..first_lost - first_lost % record_size]
    }
  }
}

test "a save with the right checksums is still refused if play couldn't have written it" {
  var journal = Journal.new()
  journal.add(
    each(Command.play(:walk(:west)), :play(:exchange), :undo, :restart, :bring_back_best, :go_to(0))
  )
  expect Journal.read(sealed(journal)).replay() fails :damaged
}

test "any bytes after a header are refused, or open a game" (body: List<u8>, sealed_size: u8) {
  journal = Journal.read(header(Int(sealed_size) % 11) + body) catch _ { return }
  expect body.starts_with(journal.records)
  _ = journal.replay() catch _ { return }
}

// How the game may be stopped after a step, to be started again.
type Stop = quit | kill

type StepsWithStops = List<(Step, Stop?)> where it.size <= 40

test "many sittings give the same rooms, stamps and best finishes as one" (steps: StepsWithStops) {
  var unbroken = Game.new(0), game = Game.new(0), journal = Journal.new()
  for at, (step, stop) in steps {
    keys = step.keys(game.room_index)
    play(edit game, edit journal, keys)
    for key in keys.chars { _ = unbroken.obey(command_of(key, unbroken)) }
    expect_same_progress(game, unbroken)
    if stop is none and at + 1 < steps.size { continue }

    journal = Journal.read(if stop == :kill { unsealed(journal) } else { sealed(journal) })
    game = journal.replay()
    expect game.refusal is none
    expect_same_progress(game, unbroken)
  }
}

fn expect_same_progress(a: Game, b: Game) {
  expect a.room_index == b.room_index
  expect without_refusals(a.visits) == without_refusals(b.visits)
}

fn without_refusals(visits: [Visit]) -> List<Visit> {
  visits.map(visit => {
    Visit { ..visit, given_up: visit.given_up.map(it => GivenUp { ..it, refusal: none }) }
  })
}
