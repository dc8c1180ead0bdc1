// The saved data, and the rules that every change to it has to follow.
import server/saved_state
import server/store
import ./refusal { Refusal }
import ./release { piece_size, Release }

data Piece { bytes: List<u8> }

pub type State {
  pub readonly release: Release? = none,  // the version that's being rolled out
  pieces: store.Table<Int, Piece> = store.Table(),
}

pub State is store.Tables

pub const database = saved_state.Database<State>.new()

pub fn State.new() -> State { State {} }

pub State is saved_state.Stored {
  // This runs after every change, and nothing is saved if a rule is broken.
  fn rules(before: State, after: State, edit tx: saved_state.Tx) {
    is_newer = (after.release?.version else 0) > (before.release?.version else 0)
    is_unchanged = after.release == before.release
      and after.pieces.all_changes(before.pieces, (_, _, _) => false)
    tx.guard_rule("the file changes only along with a higher version", is_newer or is_unchanged)
  }
}

// Replaces the version that's being rolled out. Publishing the same one again changes nothing.
pub fn State.publish(edit self, release: Release, contents: [u8]) {
  require contents.size == release.size

  if @release is some(current) {
    if current == release { return }
    if release.version <= current.version { fail Refusal.version_used }
  }

  @release = release
  @pieces.clear()
  for index, bytes in contents.chunks(piece_size).list() { @pieces.insert(index, Piece { bytes }) }
}
