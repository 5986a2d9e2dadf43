// The stored data, and the rules that every change to it has to follow.
import server/attachments
import server/saved_state { Tx }
import server/store

pub type Node = folder | file(attachments.File)

pub type State {
  // The original tree, by path. A folder is here for as long as it holds a file.
  pub tree: store.Table<Text, Node> = store.Table(),
}

pub State is store.Tables

pub const database = saved_state.Database<State>.new()

pub State is saved_state.Stored {
  keeps_files = true

  fn rules(_before: State, _after: State, edit _tx: Tx) {}
}
