// The stored data, and the rules that every change to it has to pass.
import server/saved_state { Tx }
import server/store
import ./picture { Picture }

pub type State {
  pub readonly pictures: store.Table<Text, Picture> = store.Table(),  // by id
}

pub State is store.Tables

pub const database = saved_state.Database<State>.new()

// Returns false if the picture is already here.
pub fn State.add(edit self, picture: Picture) -> Bool {
  id = picture.id()
  if @pictures.has(id) { return false }
  @pictures.insert(id, picture)
  true
}

pub State is saved_state.Stored {
  keeps_files = true

  fn rules(before: State, after: State, edit tx: Tx) {
    State { pictures } = after

    unchanged = pictures.all_old_rows(before.pictures, _ => false)
    tx.guard_rule("a picture stays as it was sent", unchanged)
  }
}
