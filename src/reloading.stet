// Takes up each change to a file while the server runs.
import cores
import file_details
import io
import json { Json }
import settings
import system { FileTime }
import tasks
import xxh { Xxh64 }
import ./catalog { Entries }

// This has to be shorter than the time between a job's renewals. Two renames between checks can
// bring back the same inode, which looks like a file that's still being written in place.
const reload_interval = 1s

data Fingerprint {
  stat: io.Stat,  // the size, date and inode, which are all that `settings.on_reload` compares
  digest: u64,
  touched: FileTime,  // shows a write that was undone, on a disk that keeps this time
}

// Returns none if the file can't be read, which `settings.on_reload` reports.
fn fingerprint(path: Path) -> Fingerprint? {
  {
    file = file_details.open_regular_file(path)
    stat = file.stat()
    touched = file_details.metadata_of(file).changed
    var hash = Xxh64()
    file.read_with(chunk => hash.add(chunk))
    Fingerprint { stat, digest: hash.digest(), touched }
  } catch io.Error(_) {
    none
  }
}

// The file as it was just before it was last read, whether or not it was then refused.
locked port LastRead = Reading { get, set }

type Reading { fingerprint: Fingerprint? = none }

fn Reading.get(self) -> Fingerprint? { @fingerprint }

fn Reading.set(edit self, latest: Fingerprint?) { @fingerprint = latest }

fn load_and_remember<T: Json + Owned>(file: Path) -> Entries<T> {
  known = fingerprint(file)
  LastRead.set(known)
  entries = catalog.load_entries<T>(file)

  // If the fingerprint weren't that of these entries, a later change could be missed.
  if known is none or fingerprint(file) != known { fail io.error(file, :changed) }
  entries
}

// Returns once the file has changed in a way that its Stat doesn't show, and has then stayed the
// same for a check.
fn wait_for_hidden_change(file: Path) {
  var previous: u64? = none
  while tasks.sleep(reload_interval) is :woke {
    current = fingerprint(file) else continue
    is_settled = replace(edit previous, current.digest) == current.digest
    known = LastRead.get() else continue
    if is_settled and current.stat == known.stat and current.digest != known.digest {
      Log.line("reload: {file} has changed, though its size and date haven't")
      return
    }
  }
}

// A disk that has hung would otherwise block the other file's watcher and the requests too.
fn without_blocking(work: concurrent fn()) {
  cores.without_blocking(work) catch cores.Interrupted(_) {}  // It was canceled.
}

// Runs until it's canceled. If the file has a mistake or can't be read, that's logged and `put`
// isn't called.
pub fn watch<T: Json + Owned>(file: Path, put: concurrent fn(take Entries<T>)) {
  // A hidden change starts `settings.on_reload` afresh, and its first check always reads the file.
  // So only one task calls `put`, and an older version can't overtake a newer one.
  while not tasks.is_canceled() {
    with LastRead = Reading {} {
      tasks.cancel_when(
        () => without_blocking(() => {
          settings.on_reload([file], reload_interval, _ => load_and_remember<T>(file), put)
        }),
        () => without_blocking(() => wait_for_hidden_change(file)),
      )
    }
  }
}
