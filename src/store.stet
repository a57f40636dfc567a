// The folder that keeps the finder's records between runs.
import error
import io
import json
import ./finder { Records }

// The system releases the lock however this process ends, so it's never left stale. The wait lets a
// watch start while the one before it is still exiting.
pub fn lock(folder: Path) -> io.Lock {
  io.make_folders(folder)
  io.lock("{folder}/lock", 5s) catch io.Error { reason: :busy, .. } {
    fail error.other("another watch is using {folder.display()}")
  }
}

// Returns none if nothing has been saved there.
pub fn load(folder: Path) -> Records? {
  saved = io.read("{folder}/records.json") catch io.Error { reason: :missing, .. } { return none }
  json.decode_saved<Records>(saved) catch e {
    fail error.other("the records in {folder.display()} are damaged: {e}")
  }
}

pub fn save(folder: Path, records: Records) {
  io.save("{folder}/records.json", json.encode(records))
}
