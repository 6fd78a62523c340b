// A meter's key.
import server/scenarios { day, wait }
import /src/main { with_server }
import ./helpers/fixture { new_study, series }

with scenarios

test "a meter's key only posts its own site's levels, until it's replaced or revoked" {
  with_server(() => {
    (study, other_study) = (new_study(), new_study("bo"))
    yard = study.add_yard()
    (path, body) = ("{study.path}/sites/reference", series("2026-05-01T12:00:00Z", 1, "60"))
    first = study.new_meter("first", "reference")
    expect first.post("{path}/levels", body).status() == 204
    expect first.post("{study.path}/sites/{yard}/levels", body).status() == 404
    expect first.post("{other_study.path}/sites/reference/levels", body).status() == 404
    expect first.get(study.path).status() == 401

    // A stranger's attempt doesn't end the key.
    expect other_study.engineer.post("{path}/key", "\{}").status() == 404
    expect first.post("{path}/levels", body).status() == 204

    second = study.new_meter("second", "reference")
    expect first.post("{path}/levels", body).status() == 401
    expect second.post("{path}/levels", body).status() == 204

    expect study.engineer.delete("{path}/key").status() == 204
    expect second.post("{path}/levels", body).status() == 401
  })
}

test "an old session needs the password to issue a key" {
  with_server(() => {
    study = new_study()
    wait(day)
    expect study.post("/sites/reference/key", "\{}").status() == 403
    expect study.post("/sites/reference/key", `{"password":"ann password"}`).status() == 201
  })
}
