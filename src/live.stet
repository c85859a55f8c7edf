// The records that requests are answered from. They're replaced whole and never edited, so a
// request that asks for them once sees only the old checks or only the new.
import semaphore { Semaphore }
import ./records { Records }

pub shared port Live = Current
pub shared port Reloads = Semaphore

pub port type Current { records: Frozen<Records> }

pub fn Current.new(take loaded: Records) -> Current { Current { records: Frozen.of(loaded) } }

pub fn Current.get(self) -> Frozen<Records> { @records }

pub fn Current.set(edit self, take loaded: Frozen<Records>) { @records = loaded }

// Reloads take turns. Otherwise a slow one could bring back older checks after a later one's reply.
pub fn one_at_a_time() -> Semaphore { Semaphore.new(1) }

// Returns how many checks there are now, or none if the old ones are still in use.
pub fn reload(folder: Path) -> Int? {
  // The records are replaced just if it succeeds, and only by the result of reading the whole file.
  claim Live.set.calls.size == if result is none { 0 } else { 1 }
  claim before Live.set(loaded) {
    last Records.reloaded returned reloaded and identical(loaded.value, reloaded)
  }

  semaphore.with_permit(Reloads, () => {
    loaded = Frozen.of(Live.get().reloaded(folder))
    Live.set(loaded)
    loaded.check_count()
  }) catch e {
    Log.line("whichtrip: kept the old clock checks: {e}")
    return none
  }
}
