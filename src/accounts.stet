// Accounts. Nobody joins by themselves: an admin gives each person an account and a post.
import json { Json }
import server/http { Anyone, Created, NoLimit, Reply, Request, Response, SignedIn, Staff }
import server/members
import server/verbs { Verbs }
import ./access
import ./people { Person }
import ./state { database }

pub fn add_routes(edit router: http.Router<Text>) {
  router.read("GET /me", show_me)
  router.write("POST /logout", log_out)

  // These hash a password, so they get a longer time limit.
  router.with(members.slow, group => {
    group.write("POST /login", log_in)

    // allow(mass-assignment): An admin is meant to set every part of a post.
    group.write("POST /people", add_person)
  })
}

fn show_me(caller: SignedIn<Text>) -> Person { access.person(database.state(), caller.id) }

// server/members limits the rate of these itself.
fn log_in(_: Anyone<NoLimit>, request: Request) -> Response {
  members.log_in_by_name(request, database)
}

fn log_out(caller: SignedIn<Text>, request: Request) -> Response {
  members.log_out(request, caller, database)
}

data NewPerson is Json { person: Person, password: Text }

fn add_person(admin: Staff<Text>, request: Request, new: NewPerson) -> Response {
  password = members.hash_password(new.password, database)
  database.write(request, admin, (state, tx) => {
    member = members.add_account(edit tx, new.person.name, password, database)
    state.people.insert(member.id, new.person)
    Created(new.person).respond()
  })
}
