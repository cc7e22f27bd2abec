// Saves how far a rig's test has got, so that a crash or a power cut only costs it a gap.
import bytes { Bytes }
import crc
import error
import io
import ./program { Assignment, Name }
import ./rig { Rig }

// Enough for tens of millions of gaps. It keeps one damaged file from using up every rig's memory.
const max_bytes = 1 << 30

data Progress { address: Text, rig: Rig }
Progress is Bytes { is_saved = true }

// What's in the file. Without the checksum, damage could pass for a different program.
data Checked { progress: List<u8>, checksum: u32 }
Checked is Bytes { is_saved = true }

// A rig that this run has to leave as it is, though it may be hot or under load.
pub data Unwatched { name: Text, why: Text }

pub type Start = new_test(replaces_unfinished_soak: Bool) | resumed(Rig)

fn path_of(folder: Path, name: Str) -> Path { "{folder}/{name}.state" }

pub fn save(folder: Path, assignment: Assignment, rig: Rig) {
  progress = bytes.encode(Progress { address: assignment.address, rig })
  checksum = crc.crc32(0, progress)
  io.save(path_of(folder, assignment.name), bytes.encode(Checked { progress, checksum }))
}

// Returns none if it's damaged.
fn decode(contents: [u8]) -> Progress? {
  if bytes.try_decode<Checked>(contents) is some(file) {
    if crc.crc32(0, file.progress) != file.checksum { return none }
    return bytes.try_decode<Progress>(file.progress)
  }

  // Earlier builds saved no checksum. A hold that's ahead of its rig's time can't be resumed.
  saved = try bytes.try_decode<Progress>(contents)
  if saved.rig.ledger is some(book) and book.through > saved.rig.updated { none } else { saved }
}

// Returns none if the rig has no progress in the folder.
fn read(folder: Path, name: Str) -> Progress? fails Unwatched {
  path = path_of(folder, name)
  contents = {
    // A link that leads nowhere exists, so it doesn't pass for a rig with no test.
    if not io.exists(path) { return none }
    io.read(path, max_bytes)
  } catch e {
    fail Unwatched { name, why: "its progress can't be read ({e})" }
  }

  decode(contents) else fail Unwatched { name, why: "its progress is damaged" }
}

// Returns how a rig has to start, going by what earlier runs left in the folder.
pub fn load(folder: Path, assignment: Assignment) -> Start {
  saved = read(folder, assignment.name) else return :new_test(replaces_unfinished_soak: false)

  // A furnace that's on mustn't be forgotten for another.
  is_same_address = saved.address == assignment.address
  if saved.rig.phase.starts_again() {
    replaces_unfinished_soak = saved.rig.may_be_heating()
    if is_same_address or not replaces_unfinished_soak {
      return :new_test(replaces_unfinished_soak)
    }
  }

  if saved.rig.program != assignment.program or not is_same_address {
    path = path_of(folder, assignment.name)
    fail error.other("{path.display()} is for a different program, so use that one or a new folder")
  }

  :resumed(saved.rig)
}

// Returns the rigs that have progress in the folder but no program, unless their tests have ended.
pub fn left_out(folder: Path, assignments: [Assignment]) -> List<Unwatched> {
  var unwatched = List<Unwatched>()
  for file in io.list_names(folder) {
    stem = file.strip_suffix(".state") else continue
    name = Name.of(stem) else continue
    if assignments.any(assignment => is_same_rig(folder, assignment.name, name)) { continue }
    saved = read(folder, name) catch unusable {
      unwatched.push(unusable)
      continue
    }

    if saved?.rig.phase is not some(:ended(_, _)) {
      unwatched.push(Unwatched { name, why: "its program wasn't given" })
    }
  }

  unwatched
}

// Some disks ignore case. If there's no telling, it's safer to take them for two rigs.
fn is_same_rig(folder: Path, name: Str, other: Str) -> Bool {
  if name == other { return true }
  name.equals_no_case_ascii(other)
    and (io.is_same_file(path_of(folder, name), path_of(folder, other)) catch _ { false })
}
