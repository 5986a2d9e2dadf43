// The owner's routes for machines.
import codec
import error
import json { Json }
import server/auth
import server/http { Request, Response }
import server/jobs
import server/saved_state { Tx }
import server/verbs { Verbs }
import ./access { Owner }
import ./limits { Dialect, Limits }
import ./reach { Folders }
import ./state { Label, Machine, Retired, State, database }

const max_machines = 100

// When memory is full, a change may use only about 1% of it, and a name can take 10 KB to remove.
const names_per_sweep = 20

pub fn add_routes(edit router: http.Router<Text>) {
  router.read("GET /machines", list)
  router.write("POST /machines", register)
  router.write("PUT /machines/:id/folders", set_folders)
  router.write("POST /machines/:id/token", replace_token)
  router.write("DELETE /machines/:id", retire)
  router.background(
    () => jobs.when_due(database, state => state.retired.times(it => it.sweep), sweep)
  )
}

data MachineView is Json { id: Text, label: Text, limits: Limits, folders: Folders }

fn view(id: Str, machine: Machine) -> MachineView {
  MachineView { id, label: machine.label, limits: machine.dialect.limits, folders: machine.folders }
}

data Listing is Json { machines: List<MachineView> }

fn list(_: Owner, request: Request) -> Listing {
  database.read(request, state => Listing {
    machines: state.machines.all().to_list().map(((id, machine)) => view(id, machine)),
  })
}

data NewMachine is Json { label: Label, limits: Limits, folders: Folders }

fn register(owner: Owner, request: Request, new: NewMachine) -> Response {
  token = auth.new_token()
  machine = Machine {
    label: new.label,
    dialect: Dialect(new.limits),
    folders: new.folders,
    token_hash: codec.hex(token.hash),
  }

  database.write(request, owner, (state, tx) => {
    if state.machines.size() >= max_machines {
      fail error.new(403, "There are too many machines.", code: "over_quota")
    }

    id = tx.new_id()
    if state.names.count_under(id) > 0 { panic("a retired machine's id isn't used again") }
    state.machines.insert(id, machine)
    http.json_of(201, view(id, machine)).with_token("token", token)
  })
}

data NewFolders is Json { folders: Folders }

fn set_folders(owner: Owner, request: Request, id: Str, new: NewFolders) -> Response {
  database.write(request, owner, (state, _) => {
    machine = Machine { ..error.found(state.machines.get(id)), folders: new.folders }
    state.machines.put(id, machine)
    http.json_of(200, view(id, machine))
  })
}

fn replace_token(owner: Owner, request: Request, id: Str) -> Response {
  token = auth.new_token()
  database.write(request, owner, (state, _) => {
    machine = Machine { ..error.found(state.machines.get(id)), token_hash: codec.hex(token.hash) }
    state.machines.put(id, machine)
    http.json_of(200, view(id, machine)).with_token("token", token)
  })
}

// The token stops working at once. The machine may have too many names to remove in one change, so
// that's left to `sweep`.
fn retire(owner: Owner, request: Request, id: Str) -> Response {
  database.write(request, owner, (state, tx) => {
    if not state.machines.has(id) { fail error.not_found() }
    state.machines.remove(id)
    state.retired.put(id, Retired { sweep_at: tx.now })
    tx.allow_when_full()
    http.empty(204)
  })
}

fn sweep(edit state: State, edit _tx: Tx, id: Str) {
  if state.machines.has(id) { panic("a retired machine's id isn't used again") }
  _ = state.names.remove_range(:under(id), limit: names_per_sweep)
  if state.names.count_under(id) == 0 {
    state.retired.remove(id)
  } else {
    _ = state.retired.update(id, retired => { retired.sweep_at += 1ms })
  }
}
