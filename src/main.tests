// These tests run the real server on a simulated network, disk and clock.
import server/access_test { Customer }
import server/request_search
import server/scenarios { Reply, TestClient, anonymous, as_user }

fn with_server(scenario: fn()) { scenarios.run(main, scenario) }

fn sign_up(name: Str) -> TestClient {
  as_user(name).with_login(anonymous().post("/join", "name={name}&password={name}+password", :form))
}

fn log_in(name: Str) -> TestClient {
  as_user(name)
    .with_login(anonymous().post("/login", "name={name}&password={name}+password", :form))
}

test "a study needs a member and a real time zone" with scenarios {
  with_server(() => {
    ann = sign_up("ann")
    body = `{"name":"Elm Street","time_zone":"America/Chicago"}`
    expect anonymous().post("/studies", body).status() == 401
    expect ann.post("/studies", body).text_at("name") == "Elm Street"
    expect ann.post("/studies", body.replace("Chicago", "Elm")).text_at("field") == "time_zone"
  })
}

// The tests below find each route by themselves, and start from the requests that are sent here.
fn set_up_customer(name: Str) -> Customer {
  (engineer, spare) = (sign_up(name), log_in(name))
  _ = engineer.post("/studies", `{"name":"NAME's wall","time_zone":"UTC"}`.replace("NAME", name))
  Customer { people: [engineer], leavers: [(spare, spare.new_request("POST", "/logout", ""))] }
}

test "each route keeps studies apart" with scenarios {
  set_time_limit(5m)
  access_test.run(with_server, set_up_customer)
}

test "no sequence of requests breaks a rule" (seed: request_search.Seed) with scenarios {
  set_time_limit(5m)
  request_search.run(with_server, seed, set_up_customer)
}
