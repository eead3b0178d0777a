// The stored data. Each change is synced to a log on disk before its response is sent.
import server/saved_state
import server/store
import ./page { Page }

pub type State {
  pub pages: store.Table<Text, Page> = store.Table(),  // by path
}

pub State is store.Tables

pub State is saved_state.Stored {
  keeps_members = true

  fn rules(_before: State, _after: State, edit _tx: saved_state.Tx) {}
}

pub const database = saved_state.Database<State>.new()
