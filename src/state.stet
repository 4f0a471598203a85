// The stored data, and the rules that every change to it has to follow.
import server/saved_state
import server/store
import ./file { Name, Revision }
import ./reading { Reading }

// A slot is where a player keeps one save. Every key begins with one, so players share no rows.
pub data SlotId { player: Text, name: Name }
pub SlotId is Ordered

pub data ReadingId { slot: SlotId, file: Name, revision: Revision }
pub ReadingId is Ordered

pub type State { pub readings: store.Table<ReadingId, Reading, store.OnDisk> = store.Table() }
pub State is store.Tables

pub const database = saved_state.Database<State>.new()

pub State is saved_state.Stored {
  fn rules(_before: State, _after: State, edit _tx: saved_state.Tx) {}
}
