// The planners' accounts. Nobody can sign up by themselves: an admin invites each of them.
import error
import json { Json }
import server/account
import server/auth
import server/http { Anyone, NoLimit, Request, Response, SignedIn }
import server/members
import server/password_reset
import server/verbs { Verbs }
import ./access { Admin, Role }
import ./state { database }

pub fn add_routes(edit router: http.Router<Text>) {
  router.read("GET /planners", list)
  router.write("POST /planners", invite)
  router.write("PUT /planners/:id/role", set_role)
  router.write("DELETE /planners/:id", remove)
  router.write("POST /logout", log_out)

  // These hash a password, so they get a longer time limit.
  router.with(members.slow, group => {
    group.write("POST /join", join)
    group.write("POST /login", log_in)
    group.write("PUT /password", change_password)
  })
}

data Planner is Json { id: Text, name: Text, role: Role, has_joined: Bool }
data Planners is Json { planners: List<Planner> }

fn planner(member: members.Member) -> Planner {
  role = access.role_of(member.role)
  Planner { id: member.id, name: member.name, role, has_joined: not member.invited }
}

fn list(_: Admin) -> Planners {
  Planners { planners: database.members().list().items.map(planner) }
}

data Invitation is Json { name: Text }

// Adds a manager, and replies with the code that lets them choose a password.
fn invite(admin: Admin, request: Request, invitation: Invitation) -> Response {
  code = auth.new_token()
  database.write(request, admin, (_, tx) => {
    member = password_reset.invite_by_hand(
      edit tx,
      invitation.name,
      code,
      members.as_staff(admin),
      database,
    )
    tx.mark_response_secret()
    http.json_of(201, planner(member)).with_token("code", code)
  })
}

// There's no case for an admin, since one admin can't remove another.
type GrantedRole = manager | finance
data RoleChange is Json { role: GrantedRole }

fn set_role(admin: Admin, request: Request, id: Str, change: RoleChange) -> Response {
  role: Role = match change.role {
    :manager => :manager
    :finance => :finance
  }

  database.write(request, admin, (_, tx) => {
    members.set_role(edit tx, id, role.rank, members.as_staff(admin), database)
    http.json_of(200, planner(error.found(tx.members.get(id))))
  })
}

fn remove(admin: Admin, request: Request, id: Str) -> Response {
  database.write(request, admin, (_, tx) => {
    members.remove_account(edit tx, id, members.as_staff(admin), database)
    http.empty(204)
  })
}

data Join is Json { code: Text, password: account.Password }

// The library limits the rate of these two itself.
fn join(_: Anyone<NoLimit>, request: Request, form: Join) -> Response {
  password_reset.finish(request, form.code, form.password, database, (_, _) => http.empty(204))
}

fn log_in(_: Anyone<NoLimit>, request: Request) -> Response {
  members.log_in_by_name(request, database)
}

fn log_out(caller: SignedIn<Text>, request: Request) -> Response {
  members.log_out(request, caller, database)
}

data PasswordChange is Json { old_password: account.Password, new_password: account.Password }

// This ends all of the planner's sessions, and the library adds a new token to the reply.
fn change_password(caller: SignedIn<Text>, request: Request, form: PasswordChange) -> Response {
  members.new_password(
    request,
    caller,
    form.old_password,
    form.new_password,
    database,
    (_, member) => { http.json_of(200, planner(member)) },
  )
}
