// Saves a sitting's changes as they're made, and remembers why if it can't.
import io
import ./game { Command, Game }
import ./journal { Flaw, Journal }
import ./save_file { Conflict, SaveFile }

type Place = off | no_home | file(SaveFile)

pub type Saver {
  place: Place,
  journal: Journal = Journal.new(),
  // Why there's a change that isn't saved, if there is one.
  pub readonly failure: Text? = none,
}

// Names the file, and says what's wrong.
pub data Trouble { message: Text }

pub fn Saver.off() -> Saver { Saver { place: :off } }

// Also returns the game that was saved, or fails with Trouble if the file is refused. The path is
// none if there's no home folder.
pub fn Saver.open(take path: Path?) -> (Saver, Game) {
  // Opening writes nothing, and there's no Saver for a file that was refused.
  claim never uses files except [files.read, io.open_to_write, io.File.lock]

  var file = SaveFile.new(path else return (Saver { place: :no_home }, Game.new(0)))
  name = file.path.display()
  journal = explaining(name, () => file.load())
  game = explaining(name, () => journal.replay())
  (Saver { place: :file(file), journal }, game)
}

pub fn Saver.has_everything(self) -> Bool { @place is not :off and @failure is none }

// Carries out the command, and saves it if it changed anything.
pub fn Saver.obey(edit self, edit game: Game, command: Command) {
  if game.obey(command) and @place is not :off {
    @journal.add(command)
    @save()
  }
}

// Tries to leave the file with every change.
pub fn Saver.save(edit self) {
  @failure = none
  if @place is :no_home and not @journal.records.is_empty() { @failure = "there's no home folder" }
  if edit @place is :file(file) {
    explaining(file.path.display(), () => file.store(@journal)) catch trouble {
      @failure = trouble.message
    }
  }
}

// Ends the sitting, and returns a warning for the player if anything failed.
pub fn Saver.close(edit self) -> Text? {
  @save()
  var warning = @failure.map(reason => "not saved: {reason}")
  :file(file) = edit @place else return warning
  if warning is none {
    explaining(file.path.display(), () => file.seal(@journal)) catch trouble {
      warning = "this sitting may not survive a power cut: {trouble.message}"
    }
  }

  file.let_go()
  warning
}

fn explaining<T: Owned>(name: Str, work: fn() -> T fails io.Error | Flaw | Conflict) -> T {
  work() catch e {
    reason: Text = match e {
      io.Error(error) => "{error.reason}"
      Flaw(flaw) => "{flaw.message}. To start a new game, move that file away."
      Conflict(conflict) => conflict.message
    }

    fail Trouble { message: "{name}: {reason}" }
  }
}
