// The firm's own accounts. Nobody can sign up: owners come from the settings, and partners add the
// rest.
import json { Json }
import server/account
import server/http { Anyone, Created, NoLimit, Reply, Request, Response, SignedIn, Staff }
import server/members
import server/verbs { Verbs }
import ./state { database }

pub const partner_role = 1

// An owner is a partner who outranks every earlier account, and so can remove any of them. This
// does nothing if the name is a colleague's, or an earlier start has used it.
pub fn add_owner_from_settings() {
  highest = database.members().list().items.map(member => member.role).max() else partner_role
  members.add_admin_from_env("OWNER_NAME", "OWNER_PASSWORD", database, highest + 1)
}

pub fn add_routes(edit router: http.Router<Text>) {
  router.write("POST /logout", log_out)
  router.read("GET /colleagues", list_colleagues)
  router.write("DELETE /colleagues/:id", remove_colleague)

  // Hashing a password needs a longer time limit.
  router.with(members.slow, group => {
    group.write("POST /login", log_in)
    group.write("POST /password", change_password)
    group.write("POST /colleagues", add_colleague)
  })
}

// server/members limits the rate of logins itself.
fn log_in(_: Anyone<NoLimit>, request: Request) -> Response {
  members.log_in_by_name(request, database)
}

fn log_out(caller: SignedIn<Text>, request: Request) -> Response {
  members.log_out(request, caller, database)
}

data PasswordChange is Json { old_password: account.Password, new_password: account.Password }

fn change_password(caller: SignedIn<Text>, request: Request, change: PasswordChange) -> Response {
  members.new_password(
    request,
    caller,
    change.old_password,
    change.new_password,
    database,
    (_, member) => member.to_response(),
  )
}

type Role = researcher | partner
data Colleague is Json { id: Text, name: Text, role: Role }
data Colleagues is Json { colleagues: List<Colleague> }

fn list_colleagues(_: SignedIn<Text>) -> Colleagues {
  colleagues = database.members().list().items.map(member => {
    role: Role = if member.role >= partner_role { :partner } else { :researcher }
    Colleague { id: member.id, name: member.name, role }
  })

  Colleagues { colleagues }
}

data NewColleague is Json { name: Text, password: Text, role: Role }

fn add_colleague(caller: Staff<Text>, request: Request, new: NewColleague) -> Response {
  password = members.hash_password(new.password, database)
  database.write(request, caller, (_, tx) => {
    member = members.add_account(edit tx, new.name, password, database)
    if new.role is :partner {
      members.set_role(edit tx, member.id, partner_role, members.as_staff(caller), database)
    }

    Created(Colleague { id: member.id, name: member.name, role: new.role }).respond()
  })
}

// What they recorded stays, since it belongs to the firm.
fn remove_colleague(caller: Staff<Text>, request: Request, id: Str) -> Response {
  database.write(request, caller, (_, tx) => {
    members.remove_account(edit tx, id, members.as_staff(caller), database)
    http.empty(204)
  })
}
