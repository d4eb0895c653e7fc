import calls { Edit }
import server/access_test { Customer }
import server/scenarios { TestClient, anonymous }
import server/two_worlds
import ./account { joined, signed_in }
import ./answers { Wording }
import ./attempts
import ./grouping
import ./helpers { add_village, ask, days_ago, new_team, tell }
import ./main { play }
import ./people { invited }
import ./questions { Asking }
import ./tellings
import ./villages

// This finds each export by itself, and fails if a role can use one that isn't listed for it. The
// board is shared by everyone who has a role.
test "each role is refused whatever isn't its own work" with scenarios {
  set_time_limit(5m)
  access_test.run(play, set_up_users, [:shared("/*")])
}

// This plays a scene twice, changing only a secret, and fails if any route then sends an outsider
// something different.
test "only a coordinator can tell what a member's email address is" with scenarios {
  set_time_limit(5m)
  two_worlds.run(play, worlds => {
    (admin, (bo, _)) = (signed_in("admin"), invited("bo", :agent))
    _ = worlds.secretly_either(
      owner: admin,
      outsiders: [bo, anonymous()],
      () => admin.post_call(Server.people.invite("Ann", "ann@example.com", :agent)),
      () => admin.post_call(Server.people.invite("Ann", "amy@example.com", :agent)),
    )
  })
}

test "only a coordinator can tell the address of an assigned agent who has a namesake"
    with scenarios {
  set_time_limit(5m)
  two_worlds.run(play, worlds => {
    team = new_team()
    _ = worlds.secretly_either(
      owner: team.coordinator,
      outsiders: [team.bouba, team.fanta],
      () => team.coordinator.post_call(Server.people.invite("Bouba", "ann@example.com", :agent)),
      () => team.coordinator.post_call(Server.people.invite("Bouba", "amy@example.com", :agent)),
    )
    namesake = team.coordinator.send(Server.villages.agents())[2]
    expect namesake.has_namesake and namesake.id != team.bouba_id
    team.coordinator.send(Server.villages.assign(team.kaya, namesake.id))
  })
}

test "only a village's own agents can tell which farmer asked" with scenarios {
  set_time_limit(5m)
  two_worlds.run(play, worlds => {
    team = new_team()
    asking = Asking { village_id: team.tera, text: "When do we sow?", asked_on: days_ago(3) }
    _ = worlds.secretly_either(
      owner: team.awa,
      outsiders: [team.bouba, team.fanta, anonymous()],
      () => team.awa.post_call(Server.questions.ask(Asking { ..asking, farmer: "Hadiza" })),
      () => team.awa.post_call(Server.questions.ask(Asking { ..asking, farmer: "Moussa" })),
    )
  })
}

// Each list says what a role may use, so a route that's added later is refused until it's listed.
const for_anyone = "/_calls/account/* /_calls/reset/* /_calls/session /_calls/sign_out"

const for_readers = """
  {for_anyone} /_calls/villages/list /_calls/questions/unsorted_in /_calls/visits/*
  /_calls/history/* /_calls/topics/* /_calls/board/* /_calls/waits/overview /_calls/suggestions/*
  """
const for_agents = """
  {for_readers} /_calls/questions/asking_choices /_calls/questions/ask /_calls/questions/withdraw
  /_calls/tellings/* /_calls/attempts/* /_calls/waits/in_own_villages /_calls/server_time/*
  """
const for_agronomists = "{for_readers} /_calls/grouping/* /_calls/answers/* /_calls/inbox/*"
const for_coordinators = "{for_readers} /_calls/people/* /_calls/villages/*"

// This is called for each of two teams, on one server.
fn set_up_users(name: Str) -> Customer {
  (newcomer, signed_out, admin) = (joined("new-{name}"), joined("old-{name}"), signed_in("admin"))
  expect signed_out.post("/_calls/sign_out", "").status() == 204
  ((agent, agent_id), (agronomist, _)) =
    (invited(name, :agent), invited("agro-{name}", :agronomist))
  (leaver, leaver_id) = invited("left-{name}", :coordinator)
  admin.send(Server.people.set_disabled(leaver_id, true))
  village = add_village(admin, "{name} village", [agent_id])
  set_up_board(name, agent, agronomist, village)
  Customer {
    people: [copy agent, copy agronomist],
    staff: [copy admin],
    staff_only: ["/_calls/people/*", "/_calls/villages/* except /_calls/villages/list"],
    refused: [
      (signed_out, "/_calls/account/me"),
      (leaver, "/_calls/* except {for_anyone}"),
      (newcomer, "/_calls/* except {for_anyone}"),
      (agent, "/_calls/* except {for_agents}"),
      (agronomist, "/_calls/* except {for_agronomists}"),
      (admin, "/_calls/* except {for_coordinators}"),
    ],
  }
}

// Takes some questions through each step, so that the test has a request that works for each.
fn set_up_board(name: Str, agent: TestClient, agronomist: TestClient, village: Str) {
  ids = [1, 2, 3, 4].map(age => ask(agent, village, "When does {name} sow?", age))
  topic = agronomist.send(Server.grouping.start_topic([ids[0], ids[1]], "Sowing"))
  agronomist.send(Server.grouping.add_to_topic([ids[2]], topic))
  agronomist.send(Server.grouping.take_out(ids[2], topic))
  blank = Wording { title: "Sowing", text: none }
  change = Edit.of(blank, Wording { ..blank, text: "In June, {name}." })
  _ = agronomist.send(Server.answers.write(topic, change, none))
  trying = Server.attempts.record(village, topic, days_ago(0), "Rain in {name}")
  agent.send(Server.attempts.undo(agent.send(trying)))
  _ = agent.send(trying)
  agent.send(Server.tellings.undo(tell(agent, village, topic)))
  _ = tell(agent, village, topic)
  twin = agronomist.send(
    Server.grouping.start_topic([ask(agent, village, "Which month?", 5)], "Planting")
  )
  _ = agronomist.send(Server.grouping.move_all(twin, topic))
  agronomist.send(Server.grouping.add_to_topic([ids[2]], topic))
}
