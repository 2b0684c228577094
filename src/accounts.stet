// Logging in, and the admin's routes for people and their jobs. Nobody joins by themselves.
import error
import json { Json }
import server/account
import server/http { Anyone, Created, NoLimit, Reply, Request, Response, SignedIn, Staff }
import server/members
import server/saved_state
import server/verbs { Verbs }
import ./room
import ./state { admin_role, database, Job, Jobs }

pub fn add_routes(edit router: http.Router<Text>) {
  router.write("POST /logout", log_out)
  router.read("GET /people/:person", show_person)
  router.write("PUT /people/:person/jobs", set_jobs)
  router.write("DELETE /people/:person", remove_person)

  // These hash a password, so they get a longer time limit.
  router.with(members.slow, group => {
    group.write("POST /login", log_in)
    group.write("POST /password", change_password)
    group.write("POST /people", add_person)
  })
}

// If the settings name a new admin, they take over. The one before loses the role in the same
// change, since one admin can't remove another.
pub fn appoint_admin() {
  members.add_admin_from_env_with(
    "ADMIN_NAME",
    "ADMIN_PASSWORD",
    database,
    role: admin_role,
    (saved_state.Draft { tx, .. }, admin) => {
      for member in tx.members.list().items {
        if member.role >= admin_role and member.id != admin.id {
          members.set_role(edit tx, member.id, 0, members.allowed_by_app(), database)
        }
      }
    },
  )
}

// server/members limits guessing itself.
fn log_in(_: Anyone<NoLimit>, request: Request) -> Response {
  members.log_in_by_name(request, database)
}

fn log_out(caller: SignedIn<Text>, request: Request) -> Response {
  members.log_out(request, caller, database)
}

data PasswordChange is Json { old_password: account.Password, password: account.Password }

fn change_password(caller: SignedIn<Text>, request: Request, change: PasswordChange) -> Response {
  members.new_password(
    request,
    caller,
    change.old_password,
    change.password,
    database,
    (_, member) => { member.to_response() },
  )
}

data NewPerson is Json { name: Text, password: Text, jobs: Jobs }
data Person is Json { name: Text, jobs: List<Job> }
data NewJobs is Json { jobs: Jobs }

fn add_person(admin: Staff<Text>, request: Request, new: NewPerson) -> Response {
  password = members.hash_password(new.password, database)
  database.write(request, admin, (state, tx) => {
    member = members.add_account(edit tx, new.name, password, database)
    state.jobs.put(member.id, new.jobs)
    Created(Person { name: member.name, jobs: new.jobs }).respond()
  })
}

// `by_name` misses anyone whose name is an unconfirmed email address. Here the admin chose every
// name, so no stranger can be behind one.
fn find_person(people: members.Members, name: Str) -> members.Member {
  error.found(people.any_by_name(name))
}

fn show_person(_: Staff<Text>, person: Str) -> Person {
  member = find_person(database.members(), person)
  Person { name: member.name, jobs: database.state().jobs.get(member.id) else [] }
}

fn set_jobs(admin: Staff<Text>, request: Request, person: Str, new: NewJobs) -> Response {
  room.write_urgent(request, admin, (state, tx) => {
    member = find_person(tx.members, person)
    state.jobs.put(member.id, new.jobs)
    http.json_of(200, Person { name: member.name, jobs: new.jobs })
  })
}

fn remove_person(admin: Staff<Text>, request: Request, person: Str) -> Response {
  database.write(request, admin, (state, tx) => {
    member = find_person(tx.members, person)
    if member.id == tx.user_id { fail error.conflict("an admin can't remove themselves") }
    members.remove_account(edit tx, member.id, members.as_staff(admin), database)
    state.jobs.remove(member.id)
    http.empty(204)
  })
}
