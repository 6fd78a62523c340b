// The routes by which an engineer lets other members into a study.
import error
import json { Json }
import server/http { Request, Response, SignedIn }
import server/saved_state { Tx }
import server/verbs { Verbs }
import ./access
import ./state { database, GuestRole, Name, State }

pub fn add_routes(edit router: http.Router<Text>) {
  router.read("GET /studies/:study/people", list)
  router.write("POST /studies/:study/people", set_role)
  router.write("DELETE /studies/:study/people/:member", remove)
}

pub data NewPerson is Json { name: Name, role: GuestRole }
data Person is Json { id: Text, name: Text, role: GuestRole }
data People is Json { people: List<Person> }

fn list(caller: SignedIn<Text>, request: Request, study: Str) -> People {
  roles = database.read(request, state => roles_for(state, caller.id, study))
  members = database.members()
  people = roles.map((((_, id), role)) => {
    member = members.get(id) else panic("members are never removed")
    Person { id, name: member.name, role }
  })

  People { people }
}

pub fn roles_for(state: State, member: Str, study: Str) -> List<((Text, Text), GuestRole)> {
  permit = access.permit(state, member, study, :manage)
  state.roles.all().under(permit.study_id).to_list()
}

// Adds a member to the study, or changes their role in it.
fn set_role(caller: SignedIn<Text>, request: Request, study: Str, new: NewPerson) -> Response {
  database.write(request, caller, (state, tx) => save_role(edit state, edit tx, study, new))
}

pub fn save_role(edit state: State, edit tx: Tx, study: Str, new: NewPerson) -> Response {
  permit = access.permit(state, tx.user_id, study, :manage)
  member = error.check_field("name", tx.members.by_name(new.name), "isn't a member's name")
  if member.id == permit.study.engineer { fail error.conflict("the engineer's role is fixed") }

  state.roles.put((permit.study_id, member.id), new.role)
  tx.withhold_stored_responses(member.id)  // The new role may see less than the old one.
  http.json_of(200, Person { id: member.id, name: member.name, role: new.role })
}

fn remove(caller: SignedIn<Text>, request: Request, study: Str, member: Str) -> Response {
  database.write(request, caller, (state, tx) => erase_role(edit state, edit tx, study, member))
}

pub fn erase_role(edit state: State, edit tx: Tx, study: Str, member: Str) -> Response {
  permit = access.permit(state, tx.user_id, study, :manage)
  _ = error.found(state.roles.get((permit.study_id, member)))
  state.roles.remove((permit.study_id, member))
  tx.withhold_stored_responses(member)
  http.empty(204)
}
