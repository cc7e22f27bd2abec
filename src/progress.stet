// Saves how far a rig's test has got, so that a crash or a power cut only costs it a gap.
import bytes { Bytes }
import error
import io
import ./program { Assignment }
import ./rig { Rig }

data Progress { address: Text, rig: Rig }
Progress is Bytes { is_saved = true }

fn path_of(folder: Path, name: Str) -> Path { "{folder}/{name}.state" }

pub fn save(folder: Path, assignment: Assignment, rig: Rig) {
  io.save(
    path_of(folder, assignment.name),
    bytes.encode(Progress { address: assignment.address, rig }),
  )
}

// Returns the test that an earlier run left in the folder, or none if a new one can begin.
pub fn load(folder: Path, assignment: Assignment) -> Rig? {
  path = path_of(folder, assignment.name)
  contents = io.read(path) catch io.Error { reason: :missing, .. } { return none }
  saved = bytes.try_decode<Progress>(contents) else fail error.other("{path.display()} is damaged")

  // Up to here no load has been asked for, and the soak would have to start again anyway.
  if saved.rig.phase is :checking | :checking_to_stop(_) | :heating | :left_alone(_) { return none }
  if saved.rig.program != assignment.program or saved.address != assignment.address {
    fail error.other("{path.display()} is for a different program, so use that one or a new folder")
  }

  saved.rig
}
