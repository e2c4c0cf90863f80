// Files of kept pieces, for other tests to use.
import ./keeper { Snapshot }
import ./kept { Entry }

// The page wrote this before there were plans.
pub const before_plans: [u8] = embed "golden/before_plans.bin"

pub fn file_with(entries: [Entry]) -> List<u8> {
  kept.beginning(entries.size) + entries.flat_map(entry => entry.sealed())
}

// What the browser is given when these are saved.
pub fn file_saved_from(snapshots: [Snapshot]) -> List<u8> {
  file_with(snapshots.map(it => it.entry.value))
}
