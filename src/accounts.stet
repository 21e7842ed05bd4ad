// Signing up, logging in and out, and appointing technicians.
import error
import server/http { Anyone, NoLimit, Request, Response, SignedIn }
import server/members
import server/verbs { Verbs }
import ./access { Admin }
import ./state { database }

pub fn add_routes(edit router: http.Router<Text>) {
  router.write("POST /logout", log_out)
  router.write("PUT /technicians/:name", appoint)
  router.write("DELETE /technicians/:name", dismiss)

  // These hash a password, so they get a longer time limit.
  router.with(members.slow, group => {
    group.write("POST /join", join)
    group.write("POST /login", log_in)
  })
}

// server/members limits the rate of these two itself.
fn join(_: Anyone<NoLimit>, request: Request) -> Response {
  members.sign_up_by_name(request, database)
}

fn log_in(_: Anyone<NoLimit>, request: Request) -> Response {
  members.log_in_by_name(request, database)
}

fn log_out(caller: SignedIn<Text>, request: Request) -> Response {
  members.log_out(request, caller, database)
}

fn appoint(admin: Admin, request: Request, name: Str) -> Response {
  set_role(admin, request, name, access.technician_role)
}

fn dismiss(admin: Admin, request: Request, name: Str) -> Response {
  set_role(admin, request, name, access.customer_role)
}

fn set_role(admin: Admin, request: Request, name: Str, role: Int) -> Response {
  database.write(request, admin.caller, (_, tx) => {
    member = error.found(tx.members.any_by_name(name))
    if member.role >= access.admin_role {
      fail error.conflict("An admin's role can't be changed.", code: "is_admin")
    }

    members.set_role(edit tx, member.id, role, members.allowed_by_app(), database)
    if role < member.role { tx.withhold_stored_responses(member.id) }
    http.empty(204)
  })
}
