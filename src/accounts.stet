// Who the admin is, joining and logging in, and the roles that the admin gives.
import error
import json { Json }
import server/http { Anyone, NoLimit, Request, Response, SignedIn, Staff }
import server/members
import server/rules
import server/verbs { Verbs }
import ./levels { Level }
import ./names { Name }
import ./pages { Listed, Paging }
import ./queries
import ./state { admin_role, database, Role }

pub fn add_routes(edit router: http.Router<Text>) {
  router.write("POST /logout", log_out)
  router.read("GET /people", list_people)
  router.write("PUT /people/:id/role", set_role)
  router.write("DELETE /people/:id/role", remove_role)

  // These hash a password, so they get a longer time limit.
  router.with(members.slow, group => {
    group.write("POST /join", join)
    group.write("POST /login", log_in)
  })
}

// Adds the admin that the settings name, unless that name has been used. If it's then an admin's,
// nobody else stays one. That failing stops the start, so a replaced admin is never served as one.
pub fn appoint_admin() {
  members.add_admin_from_env("ADMIN_NAME", "ADMIN_PASSWORD", database, admin_role)
  everyone = database.members()
  named = everyone.any_by_name(Env.get("ADMIN_NAME") else return) else return
  if named.role < admin_role { return }

  replaced =
    everyone.list().items.filter(other => other.role >= admin_role and other.id != named.id)
  if replaced.is_empty() { return }
  database.change(rules.no_caller(), (_, tx) => {
    tx.allow_when_full()
    for former in replaced {
      members.set_role(edit tx, former.id, 0, members.allowed_by_app(), database)
    }
  })
}

// server/members limits the rate of these two itself.
fn join(_: Anyone<NoLimit>, request: Request) -> Response {
  members.sign_up_by_name(request, database)
}

fn log_in(_: Anyone<NoLimit>, request: Request) -> Response {
  members.log_in_by_name(request, database)
}

fn log_out(caller: SignedIn<Text>, request: Request) -> Response {
  members.log_out(request, caller, database)
}

data PersonView { id: Text, name: Text, team: Name?, reviews_up_to: Level? }
PersonView is Json { writes_null = true }

fn list_people(_: Staff<Text>, request: Request, query: http.Later<Paging>) -> Listed<PersonView> {
  paging = queries.read_refusing_unknown(request, query)
  (state, page) = (database.state(), database.members().list(paging.cursor, paging.limit))
  people = page.items.map(member => PersonView {
    id: member.id,
    name: member.name,
    team: state.team_of(member.id),
    reviews_up_to: state.qualification_of(member.id),
  })

  Listed { items: people, next: page.next }
}

data NewRole is Json { team: Name?, reviews_up_to: Level? }

fn set_role(admin: Staff<Text>, request: Request, id: Str, new: NewRole) -> Response {
  role: Role = match (new.team, new.reviews_up_to) {
    (some(team), none) => :requester(team)
    (none, some(level)) => :reviewer(level)
    else => fail error.bad_request("give either team or reviews_up_to")
  }

  database.write(request, admin, (state, tx) => {
    _ = error.found(tx.members.get(id))
    state.roles.put(id, role)
    tx.withhold_stored_responses(id)
    http.empty(204)
  })
}

fn remove_role(admin: Staff<Text>, request: Request, id: Str) -> Response {
  database.write(request, admin, (state, tx) => {
    _ = error.found(tx.members.get(id))
    state.roles.remove(id)
    tx.withhold_stored_responses(id)
    http.empty(204)
  })
}
