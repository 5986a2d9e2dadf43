// The stored data, and the rules that every change to it has to follow.
import error
import server/attachments
import server/saved_state { Tx }
import server/store
import ./limits { Dialect }
import ./reach

pub type Node = folder | file(attachments.File)

pub type Label = Text where 1 <= it.size <= 200

pub data Machine { label: Label, dialect: Dialect, folders: reach.Folders, token_hash: Text }
pub data MachineIndexes { token_hash: store.Index<Text> }

pub MachineIndexes is store.Indexes<Text, Machine> {
  fn add_keys(edit self, _id: Text, machine: Machine) { @token_hash.add_unique(machine.token_hash) }
}

pub type State {
  // The original tree, by path. A folder is here for as long as it holds a file.
  pub tree: store.Table<Text, Node> = store.Table(),
  pub machines: store.Table<Text, Machine, store.InMemory, MachineIndexes> = store.Table(),
}

pub State is store.Tables

pub const database = saved_state.Database<State>.new()

pub State is saved_state.Stored {
  keeps_files = true

  // A token that was revoked while its upload was on the way saves nothing.
  fn check_caller(self, user: saved_state.AppUser, _now: Moment) {
    hash = user.key_hash else return
    if @machines.get(user.id)?.token_hash != hash { fail error.new(401, code: "token_revoked") }
  }

  fn rules(before: State, after: State, edit tx: Tx) {
    State { tree: _, machines } = after

    same_limits = machines.all_changes(before.machines, (_, was, now) => match (was, now) {
      (some(earlier), some(later)) => earlier.dialect == later.dialect
      else => true
    })

    kept_limits = tx.keeps_rule("a machine's limits never change", same_limits)
    proved require kept_limits
  }
}
