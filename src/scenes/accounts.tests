// Logging in and out, and changing a password.
import json
import tasks
import server/scenarios { anonymous, as_user, kill, Reply, start }
import /src/main { with_server }
import ./helpers/fixture { change_password, log_in, new_study, series, sign_up }
import ./helpers/times { hour_before }

with scenarios

fn try_login(password: Str) -> Reply {
  anonymous().post("/login", json.object().put("name", "ann").put("password", password).finish())
}

test "a new password ends the old one and every earlier session, but no meter's key" {
  with_server(() => {
    study = new_study()
    yard = study.add_yard()
    other = sign_up("bo")
    (sessions, meter) = ([study.engineer, log_in("ann")], study.new_meter("meter", yard))
    expect change_password(sessions[0], "a wrong guess", "a fresh secret").status() == 403
    expect change_password(sessions[0], "ann password", "a").status() == 400
    for body in [`{"new_password":"a fresh secret"}`, `{"password":"ann password"}`] {
      expect sessions[1].post("/password", body).status() == 400
    }

    for client in [meter, anonymous()] {
      expect change_password(client, "ann password", "a fresh secret").status() == 401
    }

    for session in sessions { expect session.get("/studies").status() == 200 }
    expect try_login("a fresh secret").status() == 401

    changed = change_password(sessions[0], "ann password", "a fresh secret")
    expect changed.status() == 200
    kill()
    start([])
    for session in sessions { expect session.get("/studies").status() == 401 }
    ann = as_user("ann").with_header("authorization", "Bearer {changed.text_at("token")}")
    expect "/studies/{ann.get("/studies").text_at("studies.0.id")}" == study.path
    expect try_login("a fresh secret").status() == 200 and try_login("ann password").status() == 401
    expect other.get("/studies").status() == 200

    body = series(hour_before.0, 60, "66")
    expect meter.post("{study.path}/sites/{yard}/levels", body).status() == 204
    expect change_password(meter, "a fresh secret", "yet another one").status() == 401
  })
}

test "logging out ends one session, and changing a password to itself ends all of them" {
  with_server(() => {
    (first, second, third) = (sign_up("ann"), log_in("ann"), log_in("ann"))
    expect third.post("/logout", "").status() == 204
    expect third.get("/studies").status() == 401
    for session in [first, second] { expect session.get("/studies").status() == 200 }

    changed = change_password(first, "ann password", "ann password")
    expect changed.status() == 200
    for session in [first, second] { expect session.get("/studies").status() == 401 }
    expect as_user("ann").with_login(changed).get("/studies").status() == 200
    expect try_login("ann password").status() == 200
  })
}

test "a thief who logs in while the password is changed keeps no session" {
  with_server(() => {
    ann = sign_up("ann")
    replies = simulate(only: [], () => {
      tasks.map_index(2, i => {
        if i == 0 {
          return change_password(ann, "ann password", "a fresh secret")
        }

        try_login("ann password")
      })
    })

    expect replies[0].status() == 200
    if replies[1].status() != 401 {
      expect as_user("thief").with_login(replies[1]).get("/studies").status() == 401
    }
  })
}

test "of two changes of a password at once, exactly one is saved" {
  with_server(() => {
    sessions = [sign_up("ann"), log_in("ann")]
    replies = simulate(only: [], () => {
      tasks.map_index(2, i => change_password(sessions[i], "ann password", "a fresh secret {i}"))
    })

    expect replies.count(reply => reply.status() == 200) == 1
    for i, reply in replies {
      expect sessions[i].get("/studies").status() == 401
      expect try_login("a fresh secret {i}").status()
        == if reply.status() == 200 { 200 } else { 401 }
    }
  })
}
