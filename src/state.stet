// The stored data, and the rules that every change to it has to follow.
import server/saved_state
import server/store
import /share/fingerprint { Fingerprint }
import /share/limits { PieceSize }
import ./refusal { Refusal }

// The owner of a token. Every key begins with one, so companies share nothing.
pub type Company = Text

// Says where a piece's bytes are. They have a table of their own, so that asking what's held
// doesn't read them, and it's in order of arrival, which is far faster to write than fingerprints'
// order.
data Entry { place: Int, size: PieceSize }
data Content { bytes: List<u8> }

pub type State {
  catalog: store.Table<(Company, Fingerprint), Entry, store.OnDisk> = store.Table(),
  contents: store.Table<Int, Content, store.OnDisk> = store.Table(),
  next_place: Int = 0,
}

pub State is store.Tables

pub const database = saved_state.Database<State>.new()

pub State is saved_state.Stored {
  // This runs after every change, and nothing is saved if a rule is broken.
  fn rules(before: State, after: State, edit tx: saved_state.Tx) {
    pieces_are_fixed = after.catalog.all_old_rows(before.catalog, _ => false)
      and after.contents.all_old_rows(before.contents, _ => false)
    tx.guard_rule("a stored piece is never changed or removed", pieces_are_fixed)
  }
}

// ## Pieces

// Bytes with their own fingerprint, so that nothing can be stored under a wrong one.
pub type Piece { name: Fingerprint, bytes: List<u8> } where 1 <= bytes.size <= limits.max_piece_size

pub fn Piece.new(name: Fingerprint, take bytes: List<u8>) -> Piece {
  if fingerprint.of(bytes) != name { fail Refusal.mismatch }
  Piece { name, bytes }
}

// Does nothing if the company already holds the piece.
pub fn State.add_piece(edit self, company: Company, piece: Piece) {
  if @catalog.has((company, piece.name)) { return }
  @catalog.insert((company, piece.name), Entry { place: @next_place, size: piece.bytes.size })
  @contents.insert(@next_place, Content { bytes: piece.bytes })
  @next_place += 1
}
