// The workshop's accounts. Nobody signs up: a head mechanic's account comes from the settings, and
// they add the others.
import json { Json }
import server/account { Password }
import server/http { Anyone, NoLimit, Request, Response, SignedIn, Staff }
import server/members { Member }
import server/verbs { Verbs }
import ./paging { Page, Wanted }
import ./state { database }

pub fn add_routes(edit router: http.Router<Text>) {
  router.write("POST /logout", log_out)
  router.read("GET /mechanics", list)
  router.write("DELETE /mechanics/:id", remove)

  // These hash a password, so they get a longer time limit.
  router.with(members.slow, group => {
    group.write("POST /login", log_in)
    group.write("POST /password", change_password)
    group.write("POST /mechanics", add)
  })
}

// Adds the head mechanic that the settings name, unless that name has been used for one before.
// They get a role above everyone else's, and staff can only remove those below them. So nobody can
// remove the newest, and each one's role is higher than any before it.
pub fn add_head_from_env() {
  highest = database.members().list().items.map(member => member.role).max() else 0
  members.add_admin_from_env("HEAD_NAME", "HEAD_PASSWORD", database, role: highest + 1)
}

// server/members limits the rate of logins itself.
fn log_in(_: Anyone<NoLimit>, request: Request) -> Response {
  members.log_in_by_name(request, database)
}

fn log_out(caller: SignedIn<Text>, request: Request) -> Response {
  members.log_out(request, caller, database)
}

data PasswordChange is Json { old_password: Password, new_password: Password }

fn change_password(caller: SignedIn<Text>, request: Request, change: PasswordChange) -> Response {
  PasswordChange { old_password, new_password } = change
  members.new_password(request, caller, old_password, new_password, database, (_, member) => {
    member.to_response()
  })
}

// A Member's own JSON is its stored form, whose names differ from those in the other replies.
fn shown(member: Member) -> json.RawJson {
  json.decode<json.RawJson>(member.to_response().bytes() else panic("it has a JSON body"))
}

fn list(_: Staff<Text>, wanted: Wanted) -> Page<json.RawJson> {
  page = database.members().list(wanted.from, wanted.limit)
  Page { items: page.items.map(shown), next: page.next }
}

data NewMechanic is Json { name: Text, password: Text }

fn add(caller: Staff<Text>, request: Request, new: NewMechanic) -> Response {
  hash = members.hash_password(new.password, database)
  database.write(request, caller, (_, tx) => {
    members.add_account(edit tx, new.name, hash, database).to_member().to_response(201)
  })
}

fn remove(caller: Staff<Text>, request: Request, id: Str) -> Response {
  database.write(request, caller, (_, tx) => {
    members.remove_account(edit tx, id, members.as_staff(caller), database)
    http.empty(204)
  })
}
