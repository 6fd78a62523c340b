// The routes that set up a study.
import error
import json { Json }
import tzdata
import server/http { Created, Reply, Request, Response, SignedIn }
import server/verbs { Verbs }
import ./state { database, Name, Study }

pub fn add_routes(edit router: http.Router<Text>) { router.write("POST /studies", create) }

data NewStudy is Json { name: Name, time_zone: Text }
data StudyReply is Json { id: Text, name: Text, time_zone: Text }

fn create(caller: SignedIn<Text>, request: Request, new: NewStudy) -> Response {
  _ = error.check_field("time_zone", tzdata.load(new.time_zone), "must be an IANA time zone")
  database.write(request, caller, (state, tx) => {
    id = tx.new_id()
    study = Study { engineer: tx.user_id, name: new.name, time_zone: new.time_zone }
    state.studies.insert(id, study)
    Created(StudyReply { id, name: study.name, time_zone: study.time_zone }).respond()
  })
}
