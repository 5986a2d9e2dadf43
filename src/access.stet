// Says who is calling.
import codec
import error
import keys { Keys }
import settings
import server/auth
import server/http
import server/saved_state { Tx }
import ./state { Machine, State, database, machine_role, owner_role }
import ./versions { Stamp }

pub type Owner = http.Staff<Text>

pub fn load_owner_key() -> keys.Key {
  key = Keys.get("OWNER_TOKEN") else fail settings.invalid("OWNER_TOKEN", "is required")
  if not keys.has_min_size(key, 16) {
    fail settings.invalid("OWNER_TOKEN", "must have at least 16 bytes")
  }

  key
}

// A machine is signed in under its id.
pub fn sign_in(owner_key: keys.Key, request: http.SignInRequest) -> auth.SignIn<Text> {
  owner = auth.verify_key("OWNER_TOKEN", request.bearer(), owner_key) catch e {
    return auth.key_unavailable(e)
  }

  if owner is not none { return auth.by_proof(owner, owner_role) }
  auth.by_hash(request.bearer(), hash => {
    (id, _) =
      database.state().machines.find(it => it.token_hash, codec.hex(hash)) else return :unknown
    :found(id, machine_role)
  })
}

// An `Owner` route has already checked this, but the store's rules go by the change's own role.
pub fn confirm_owner(tx: Tx) {
  if tx.role != owner_role { fail error.forbidden() }
}

pub fn stamp(tx: Tx) -> Stamp {
  Stamp { at: tx.now, by: if tx.role == owner_role { "owner" } else { tx.user_id } }
}

// The machine that's calling. The owner isn't one, and has no local names.
pub fn machine(state: State, caller_id: Str) -> Machine {
  state.machines.get(caller_id)
    else fail error.new(403, "Use a machine's token.", code: "not_a_machine")
}
