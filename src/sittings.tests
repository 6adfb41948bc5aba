// These tests run the real main on a simulated machine, several times over, to see what's saved.
import extra/tui
import server/scenarios {
  HostProcess, becomes_true, main_host, power_loss, set_disk_fault, read_file, read_file_bytes,
  remove_file, run_command, start_command, wait, write_file,
}
import unix
import ./main
import ./saves { advice, with_zeros }
import ./screen { unwrapped }
import ./solutions { solutions }
import ./window { asked }

const home_save = "/home/clerk/.bag-collector.save"

const at_risk = "bag-collector: this sitting may not survive a power cut: "
  + "{home_save}: the system reported an error\n"

fn at_home(scene: fn()) {
  scenarios.run(main.main, autostart: false, settings: ["HOME=/home/clerk"], () => {
    write_file("/home/clerk/.profile", "")
    scene()
  })
}

fn frame_of(game: HostProcess) -> tui.Frame {
  var pane = tui.Pane.new(80, 24, 0)
  _ = pane.push(game.terminal_output().bytes)
  pane.frame(0)
}

// Types the keys, and returns the text on the screen once that has settled.
fn press(game: HostProcess, keys: Str) -> Text {
  game.type_text(keys)
  wait(200ms)
  frame_of(game).text()
}

fn start(arguments: Str = "") -> HostProcess {
  game = start_command(arguments, has_terminal: true)
  expect becomes_true(1s, () => frame_of(game).text().contains("Q quit"))
  game
}

fn quit(game: HostProcess, keys: Str = "q") {
  game.type_text(keys)
  expect game.wait_for_exit(1s) == 0
}

fn save_at_home() -> List<u8> { read_file_bytes(home_save) else panic("it wasn't saved") }

fn play_and_kill(keys: Str) {
  game = start()
  _ = press(game, keys)
  game.signal(:kill)
  expect game.wait_for_exit(1s) is not none
}

// Puts these contents in the save's place, and returns what the game says as it refuses them.
fn refusal_of(contents: [u8]) -> Text {
  write_file(home_save, contents)
  refused = run_command("", has_terminal: true)
  expect refused.exit_code == 1 and save_at_home() == contents
  refused.stderr
}

test "Q quits at once, and the next sitting has the room, its ledger and its undo" with scenarios {
  at_home(() => {
    first = start()
    before = press(first, "dd ")
    quit(first)
    expect read_file_bytes(home_save) is not none

    game = start()
    expect press(game, "") == before
    expect before.contains("turn 3 ") and before.contains("A tan bag in hand")
    expect press(game, "l").contains("You lift bag A")
    screen = press(game, "lu")
    expect screen.contains("turn 2 ") and screen.contains("A tan bag underfoot")
  })
}

test "Ctrl-C loses nothing, and U goes back through an earlier sitting's restart" with scenarios {
  at_home(() => {
    first = start()
    south = press(first, "dd rs")
    first.type_text("nd\x03")
    expect first.wait_for_exit(1s) == 130

    game = start()
    screen = press(game, "")
    expect screen.starts_with("2. Second Thoughts") and screen.contains("turn 1 ")
    expect press(game, "p") == south and south.contains("turn 1 ")
    expect press(game, "u").contains("turn 0 ")
    screen_before_restart = press(game, "u")
    expect screen_before_restart.contains("turn 3 ")
    expect screen_before_restart.contains("A tan bag in hand")
  })
}

test "a signal loses nothing, not even a stamp whose turns were undone" with scenarios {
  signal = each(unix.SignalKind.term, :hup, :kill)
  at_home(() => {
    first = start()
    expect press(first, "{solutions[0]}{"u".repeat(24)}l").contains("Ledger")
    first.signal(signal)
    expect first.wait_for_exit(1s) is not none

    screen = press(start(), "")
    expect screen.starts_with("1. Red Things")
    expect screen.contains("turn 0 · best 24 · par 24 · 1/12 stamped")
  })
}

test "B brings back a finish that was undone in an earlier sitting, and that's saved"
    with scenarios {
  at_home(() => {
    first = start()
    finished = press(first, solutions[0])
    expect finished.contains("turn 24 ") and finished.contains("Press Enter for the next room.")
    quit(first, "{"u".repeat(24)}q")

    second = start()
    expect press(second, "").contains("turn 0 ")
    expect press(second, "b") == finished
    quit(second)

    third = start()
    expect press(third, "") == finished
    expect press(third, "u").contains("turn 23 ")
  })
}

test "only the news of a refused move is forgotten" with scenarios {
  at_home(() => {
    first = start()
    before = press(first, "dd ")
    expect press(first, "d").contains("That's a wall.")
    quit(first, "rxq")
    expect press(start(), "u") == before
  })
}

test "a sitting that changes nothing leaves an empty save" with scenarios {
  at_home(() => {
    game = start()
    _ = press(game, "ab?\x1b")
    quit(game)
    expect game.stderr() == "" and save_at_home().is_empty()
  })
}

test "choosing the same room in the register clears a refusal, and isn't a change" with scenarios {
  at_home(() => {
    game = start()
    expect press(game, "dd d").contains("That's a wall.") and save_at_home().size == 53
    screen = press(game, "m\r")
    expect screen.starts_with("1. Red Things") and screen.contains("turn 3 ")
    expect screen.contains("You lift bag A") and not screen.contains("That's a wall.")
    expect save_at_home().size == 53
  })
}

test "Alt-D is Esc and then D, so it withdraws the question and walks" with scenarios {
  at_home(() => {
    game = start("--no-save")
    expect press(game, "dq").contains(asked)
    screen = press(game, "\x1bd")
    expect not screen.contains(asked) and screen.contains("turn 2 ")
  })
}

test "a running game's file is in use, and a killed game's isn't" with scenarios {
  keys = each("", "d")
  at_home(() => {
    first = start()
    _ = press(first, keys)
    wait(2s)
    second = run_command("", has_terminal: true)
    expect second.exit_code == 1 and second.stderr.contains("{home_save}: it's in use")

    first.signal(:kill)
    expect press(start(), "").contains("turn {keys.size} ")
  })
}

test "of several games that start together, just one gets the file" with scenarios {
  at_home(() => {
    games = List.filled_by(3, _ => start_command("", has_terminal: true))
    wait(1s)
    expect games.count(game => game.exit_code() == 1) == 2
    for game in games {
      if game.exit_code() is none { quit(game, "ddq") }
    }

    expect press(start(), "").contains("turn 2 ")
  })
}

test "a game that starts while another is ending has the file that the other leaves"
    with scenarios {
  at_home(() => {
    play_and_kill("d")
    second = start()
    set_disk_fault(:slow(50ms))
    second.type_text("dq")
    third = start()
    expect second.wait_for_exit(1s) == 0
    expect run_command("", has_terminal: true).stderr.contains("it's in use")
    expect press(third, " ").lines()[0].ends_with("turn 3 · par 24 · 0/12 stamped")
  })
}

test "a file that isn't a save is refused and left alone, unless it's empty" with scenarios {
  at_home(() => {
    write_file("notes.txt", "hello")
    refused = run_command("--save notes.txt")
    expect refused.exit_code == 1 and read_file("notes.txt") == "hello"
    expect refused.stderr
      == "bag-collector: can't open notes.txt: it isn't a save of this game. {advice}\n"

    write_file("notes.txt", "")
    expect press(start("--save notes.txt"), "").contains("turn 0 ")
    expect read_file(home_save) is none
  })
}

test "a damaged save is refused and left alone, and deleting it starts afresh" with scenarios {
  at_home(() => {
    quit(start(), "dd q")
    whole = save_at_home()
    expect refusal_of(whole[..whole.size - 5]).contains("{home_save}: it's damaged")

    remove_file(home_save)
    expect press(start(), "").contains("turn 0 ")
  })
}

test "a proper end counts even if its sitting changed nothing" with scenarios {
  was_killed = each(true, false)
  at_home(() => {
    if was_killed { play_and_kill(solutions[0]) } else { quit(start(), "{solutions[0]}q") }
    idle = start()
    if not was_killed { remove_file(home_save) }
    quit(idle)
    expect idle.stderr() == ""

    whole = save_at_home()
    expect whole.size == 158 and refusal_of(whole[..108]).contains("damaged")
    expect refusal_of(with_zeros(whole, 58, 10)).contains("damaged")
  })
}

test "a tiny gap in a killed sitting opens, and one in an earlier sitting doesn't" with scenarios {
  count = each(1..=5)
  (at, room, turn) =
    each((158, "1. Red Things", "turn 24 · best 24"), (163, "2. Second Thoughts", "turn 0 "))
  at_home(() => {
    quit(start(), "{solutions[0]}q")
    play_and_kill("ndd")
    whole = save_at_home()
    expect refusal_of(with_zeros(whole, 58, 3)).contains("damaged")

    write_file(home_save, with_zeros(whole, at, count))
    screen = press(start(), "")
    expect screen.starts_with(room) and screen.contains(turn)
  })
}

test "a first sitting that has lost its header is refused, with what to do about it"
    with scenarios {
  kept_size = each(none, some(20), some(30))
  at_home(() => {
    play_and_kill(solutions[0])
    whole = save_at_home()
    left = if kept_size is some(size) { copy whole[..size] } else { with_zeros(whole, 0, 158) }
    expect refusal_of(left).contains(advice)

    remove_file(home_save)
    expect press(start(), "").contains("turn 0 · par 24 · 0/12 stamped")
    in_use = run_command("", has_terminal: true).stderr
    expect in_use.contains("it's in use") and not in_use.contains(advice)
  })
}

test "a killed first sitting opens with just its header, and not with a byte less" with scenarios {
  at_home(() => {
    play_and_kill(solutions[0])
    whole = save_at_home()
    expect refusal_of(whole[..37]).contains("damaged")

    write_file(home_save, whole[..38])
    expect press(start(), "").contains("turn 0 · par 24 · 0/12 stamped")
  })
}

test "--no-save reads and writes nothing, and can't be given with --save" with scenarios {
  at_home(() => {
    quit(start(), "ddq")
    saved = save_at_home()
    game = start("--no-save")
    expect press(game, "").contains("turn 0 ")
    expect press(game, "s").contains("turn 1 · par 24 · 0/12 stamped")
    expect press(game, "q").contains(asked)
    quit(game, "y")
    expect save_at_home() == saved

    expect press(start(), "").contains("turn 2 ")
    expect run_command("--no-save --save other").exit_code == 2 and read_file("other") is none
  })
}

test "the room that's chosen in the register is saved, but not one that's only marked"
    with scenarios {
  at_home(() => {
    quit(start(), "{solutions[0]}\rdm\x1b[A\x1b[A\rm\x1b[B\x1bq")
    screen = press(start(), "")
    expect screen.starts_with("1. Red Things") and screen.contains("turn 24 ")
  })
}

test "a missing folder shows NOT SAVED, and Q asks, until the folder is made" with scenarios {
  at_home(() => {
    game = start("--save gone/vault.save")
    expect press(game, "axurb?\x1b").contains("0/12 stamped")  // None of those is a change.
    expect press(game, "d").lines()[0].ends_with("turn 1 · par 24 · NOT SAVED")
    expect frame_of(game).runs()[0].filter(run => run.style.reverse).map(run => run.text)
      == ["NOT SAVED"]
    expect press(game, "q").contains(asked)
    expect press(game, "\x1b").contains("NOT SAVED")
    expect not main_host().edit_disk(disk => disk.is_folder("gone"))

    write_file("gone/other", "")
    expect press(game, "d").lines()[0].ends_with("turn 2 · par 24 · 0/12 stamped")
    quit(game)
    expect game.stderr() == "" and press(start("--save gone/vault.save"), "").contains("turn 2 ")
  })
}

test "any key tries again to save, even Q or one that does nothing" with scenarios {
  key = each("z", "x", "l", "q")
  at_home(() => {
    game = start()
    _ = press(game, "d")
    set_disk_fault(:full)
    expect press(game, "d ").contains("NOT SAVED")
    set_disk_fault(:ok)
    expect not press(game, key).contains("NOT SAVED")
    if key == "q" { expect game.exit_code() == 0 } else { game.signal(:kill) }
    expect press(start(), "").contains("turn 3 ")
  })
}

test "a game that ends unsaved says why, exits as usual, and leaves the last good save"
    with scenarios {
  (keys, exit_code) = each(("qy", 0), ("\x03", 130), ("", 143))
  at_home(() => {
    game = start()
    _ = press(game, "d")
    set_disk_fault(:full)
    _ = press(game, "d {keys}")
    if keys.is_empty() { game.signal(:term) }
    expect game.wait_for_exit(1s) == exit_code
    expect game.stderr() == "bag-collector: not saved: {home_save}: the disk is full\n"

    set_disk_fault(:ok)
    expect press(start(), "").contains("turn 1 ")
  })
}

test "if a sync fails as the game ends, it says so, and the next sitting has everything"
    with scenarios {
  (keys, exit_code) = each(("q", 0), ("\x03", 130), ("", 143))
  good_syncs = each(0..3)
  at_home(() => {
    game = start()
    expect press(game, solutions[0]).contains("1/12 stamped")
    set_disk_fault(:error_after(good_syncs))
    if keys.is_empty() { game.signal(:term) } else { game.type_text(keys) }
    expect game.wait_for_exit(1s) == exit_code and game.stderr() == at_risk

    set_disk_fault(:ok)
    expect press(start(), "").contains("turn 24 · best 24")
  })
}

test "a disk that can't even be asked about the file as the game ends still has it all"
    with scenarios {
  at_home(() => {
    game = start()
    _ = press(game, "dd")
    main_host().edit_disk(disk => { disk.failing_calls = [0, 0, 0] })
    game.type_text("\x03")
    expect game.wait_for_exit(1s) == 130 and game.stderr() == at_risk

    main_host().edit_disk(disk => { disk.failing_calls = [] })
    expect press(start(), "").contains("turn 2 ")
  })
}

test "a disk that can never sync keeps every sitting" with scenarios {
  at_home(() => {
    set_disk_fault(:error_after(0))
    for turn in 1..=3 {
      game = start()
      expect press(game, "d").lines()[0].ends_with("turn {2 * turn - 1} · par 24 · 0/12 stamped")
      quit(game, "aq")
      expect game.stderr() == at_risk
    }
  })
}

test "a sitting that follows a failed sync survives a power cut" with scenarios {
  at_home(() => {
    quit(start(), "{solutions[0]}q")
    second = start()
    _ = press(second, "ndd")
    set_disk_fault(:error_after(0))
    quit(second)
    set_disk_fault(:ok)
    third = start()
    quit(third, "uq")
    expect third.stderr() == ""

    power_loss()
    main_host().start()
    game = start()
    screen = press(game, "")
    expect screen.starts_with("2. Second Thoughts") and screen.contains("turn 1 ")
    expect press(game, "p").contains("turn 24 · best 24")
  })
}

test "with no home folder, play goes on unsaved" with scenarios {
  scenarios.run(main.main, autostart: false, settings: ["HOME="], () => {
    game = start()
    expect not press(game, "").contains("NOT SAVED")
    expect press(game, "d").contains("turn 1 · par 24 · NOT SAVED")
    expect press(game, "q").contains(asked)
    quit(game, "y")
    expect game.stderr() == "bag-collector: not saved: there's no home folder\n"
  })
}

test "if its file is deleted during play, Q saves it again" with scenarios {
  at_home(() => {
    game = start()
    _ = press(game, "dd")
    remove_file(home_save)
    quit(game)
    expect press(start(), "").contains("turn 2 ")
  })
}

test "a game never writes over what another saved after it started" with scenarios {
  at_home(() => {
    first = start("--save gone/vault.save")
    _ = press(first, "d")
    write_file("gone/other", "")
    second = start("--save gone/vault.save")
    expect press(first, "d").contains("NOT SAVED")
    quit(second, "sq")

    saved = read_file_bytes("gone/vault.save")
    expect press(first, " ").contains("NOT SAVED")
    quit(first, "qy")
    expect first.stderr().contains("progress that this game didn't load or make")
    expect read_file_bytes("gone/vault.save") == saved
  })
}

test "whatever fails in a sitting, the save still opens, at one of that sitting's turns"
    with scenarios {
  at_home(() => {
    quit(start(), "dq")
    var exit_code: Int? = none, complaint = ""
    simulate(() => {
      game = start_command("", has_terminal: true)
      wait(200ms)
      game.type_text("d \x03")
      exit_code = game.wait_for_exit(1m)
      complaint = game.stderr()
    })

    screen = press(start(), "")
    expect ["turn 1 ", "turn 2 ", "turn 3 "].any(turn => screen.contains(turn))
    if exit_code == 130 and complaint.is_empty() { expect screen.contains("turn 3 ") }
  })
}

test "whatever but the power fails as a sitting ends, the next has all that the screen showed"
    with scenarios {
  was_killed = each(false, true)
  at_home(() => {
    if was_killed { play_and_kill("d") } else { quit(start(), "dq") }
    game = start()
    shown = press(game, "d ")
    simulate(except: [:power_loss], () => {
      game.type_text("\x03")
      _ = game.wait_for_exit(1m)
    })

    expect press(start(), "") == shown
    expect game.stderr().lines().size <= 1
    expect game.stderr().is_empty() or game.stderr().contains("may not survive a power cut")
  })
}

test "--help says that the game saves, where, and how to start afresh" with scenarios {
  at_home(() => {
    help = unwrapped(run_command("--help").stdout)
    expect help.contains("saves by itself, to .bag-collector.save in your home folder")
    expect help.contains("To start afresh, quit and delete that file.")
  })
}
