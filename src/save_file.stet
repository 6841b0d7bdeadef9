// Reads and writes the saved game's file, and never saves over what somebody else has put there.
import io

// Another copy of the game may be in the middle of a save. The screen is frozen during this wait.
const wait_for_turn = 100ms

// The contents are Frozen, since the interface copies its state at every key.
pub type SaveFile {
  pub readonly path: Path,
  known: Frozen<List<u8>>? = none,      // what was last read or written
  attempted: Frozen<List<u8>>? = none,  // A save that fails may still have replaced the file.
}

pub fn SaveFile.new(take path: Path) -> SaveFile { SaveFile { path } }

pub fn SaveFile.read(edit self) -> List<u8> {
  contents = io.read(@path)
  @known = Frozen.of(contents)
  contents
}

// Fails with `changed` if the file is there, and isn't as this game last read or wrote it.
pub fn SaveFile.write(edit self, take contents: List<u8>) {
  latest = Frozen.of(contents)
  io.update(@path, wait: wait_for_turn, found => {
    if found is some(present) {
      if @attempted?.value == present { @known = @attempted }
      if @known?.value != present { fail io.error(@path, :changed) }
    }

    @attempted = latest
    latest.value
  })

  (@known, @attempted) = (latest, none)
}
