// Accounts. Nobody joins by themselves: an admin gives each person an account and a post.
import error
import json { Json }
import server/account { Password }
import server/http { Anyone, Created, NoLimit, Reply, Request, Response, SignedIn, Staff }
import server/members
import server/saved_state { Tx }
import server/verbs { Verbs }
import ./access
import ./people { Person }
import ./state { admin_role, database }

pub fn add_routes(edit router: http.Router<Text>) {
  router.read("GET /me", show_me)
  router.write("POST /logout", log_out)
  router.write("PUT /people/:name/access", set_access)

  // These hash a password, so they get a longer time limit.
  router.with(members.slow, group => {
    group.write("POST /login", log_in)
    group.write("PUT /me/password", change_password)
    group.write("PUT /people/:name/password", reset_password)

    // allow(mass-assignment): An admin is meant to set every part of a post.
    group.write("POST /people", add_person)
  })
}

// An admin can manage only those with a lower role, so each new admin goes above all the rest.
pub fn next_admin_role(everyone: [members.Member]) -> Int {
  claim result >= admin_role and every member in everyone { member.role < result }

  highest = everyone.map(member => member.role).max() else return admin_role
  max(highest + 1, admin_role)
}

fn show_me(caller: SignedIn<Text>) -> Person { access.person(database.state(), caller.id) }

// server/members limits the rate of these itself.
fn log_in(_: Anyone<NoLimit>, request: Request) -> Response {
  members.log_in_by_name(request, database)
}

fn log_out(caller: SignedIn<Text>, request: Request) -> Response {
  members.log_out(request, caller, database)
}

data PasswordChange is Json { old_password: Password, password: Password }

fn change_password(caller: SignedIn<Text>, request: Request, change: PasswordChange) -> Response {
  members.new_password(
    request,
    caller,
    change.old_password,
    change.password,
    database,
    (_, member) => { member.to_response() },
  )
}

data NewPerson is Json { person: Person, password: Text }

fn add_person(admin: Staff<Text>, request: Request, new: NewPerson) -> Response {
  password = members.hash_password(new.password, database)
  database.write(request, admin, (state, tx) => {
    member = members.add_account(edit tx, new.person.name, password, database)
    state.people.insert(member.id, new.person)
    Created(new.person).respond()
  })
}

data NewPassword is Json { password: Text }

// Only its own account can upload a device's moves, so a forgotten password needs a cure.
fn reset_password(admin: Staff<Text>, request: Request, name: Str, new: NewPassword) -> Response {
  password = members.hash_password(new.password, database)
  database.write(request, admin, (_, tx) => {
    members.set_password(edit tx, member_id(tx, name), password, members.as_staff(admin), database)
    http.empty(204)
  })
}

data Access is Json { is_allowed: Bool }

// Accounts are shut out and never removed, so a name on a move always means the same person.
fn set_access(admin: Staff<Text>, request: Request, name: Str, wanted: Access) -> Response {
  database.write(request, admin, (_, tx) => {
    id = member_id(tx, name)
    if wanted.is_allowed {
      members.enable(edit tx, id, members.as_staff(admin), database)
    } else {
      members.disable(edit tx, id, members.as_staff(admin), database)
    }

    http.empty(204)
  })
}

// A person's name has one spelling. An admin's is whatever ADMIN_NAME was, with any capitals.
fn member_id(tx: Tx, name: Str) -> Text {
  member = error.found(tx.members.by_name(name))
  if member.role < admin_role and member.name != name { fail error.not_found() }
  member.id
}
