import calls { Edit, ExportCall, Seen }
import server/access_test { Customer }
import server/scenarios { TestClient, anonymous, checkpoint }
import server/two_worlds
import ./account { joined, mailed_code, signed_in }
import ./helpers { Valley, grower_of, hours, new_season, running_id, valley }
import ./main { play }
import ./people { id_of, invited }
import ./questions
import ./seasons { SeasonDetails }
import ./corrections { Correctable, TurnDetails }
import ./farms { FarmDetails }
import ./reset
import ./sample
import ./turns
import ./gates

// This fails if a user can see or change what's another's, or use what's only for riders. It finds
// each export by itself, so whatever is meant to be shared is listed here.
test "each route keeps users apart" with scenarios {
  set_time_limit(5m)
  access_test.run(play_in_season, set_up_users, [
    :shared("/_calls/account/join"), :shared("/_calls/reset/*"), :shared("/_calls/board/current"),
    :shared("/_calls/turns/*"),
  ])
}

// The test above skips the routes that are `:shared`, and doesn't demote anyone. Here each call is
// refused, and then shown to be good by a rider who stayed.
test "a rider who is disabled or demoted can't use the ids that they knew" with scenarios {
  play(() => {
    (v, (dee, dee_id), is_disabled) = (valley(), invited("dee", :rider), each(true, false))
    turn_id = v.ann.take_turn(2h)
    v.ann.client.send(Server.questions.ask(turn_id, "Why?"))
    dee.send(Server.gates.open(v.cy.farm_id))
    question_id = copy dee.send(Server.questions.list())[0].id
    middle = copy dee.send(Server.farms.list())[1].details
    if is_disabled {
      v.rider.send(Server.people.set_disabled(dee_id, true))
      expect dee.send(Server.turns.one(turn_id)) fails e and e.kind is :signed_out
      expect dee.send(Server.questions.list()) fails e and e.kind is :signed_out
    } else {
      v.rider.send(Server.people.set_role(dee_id, :grower))
      expect dee.send(Server.questions.list()).is_empty()
    }

    turnover = Turnover {
      left: dee,
      stayed: copy v.rider,
      status: if is_disabled { 401 } else { 403 },
    }

    turnover.expect_handed_over(Server.gates.close(v.cy.farm_id, running_id()))
    turnover.expect_handed_over(Server.gates.open(v.cy.farm_id))
    turnover.expect_handed_over(Server.gates.stand_aside(v.cy.farm_id, true))
    turnover.expect_handed_over(Server.questions.answer(question_id, "Because."))
    was = Correctable { details: hours(9, 11), miles: 0 }
    shortening = Edit.of(was, Correctable { ..was, details: hours(9, 10) })
    turnover.expect_handed_over(Server.corrections.correct(turn_id, shortening, "A slip"))
    turnover.expect_handed_over(v.ann.missed_turn(hours(10, 11)))
    turnover.expect_handed_over(Server.farms.update(v.bo.farm_id, Edit.of(middle, middle)))
    turnover.expect_handed_over(Server.farms.remove(v.bo.farm_id, Seen.of(middle)))
    turnover.expect_handed_over(Server.people.set_role(id_of(v.rider, "bo"), :rider))
    turnover.expect_handed_over(Server.people.set_disabled(dee_id, false))
  })
}

data Turnover { left: TestClient, stayed: TestClient, status: Int }

fn Turnover.expect_handed_over<T: Owned>(self, call: ExportCall<T>) {
  expect @left.post_call(call).status() == @status
  expect @stayed.post_call(call).status() == 200
}

// The first test lets a `:shared` route send anything. This one plays a scene twice, changing only
// a secret, and fails if any route then sends an outsider something different.
test "only a rider can tell what a grower's email address is" with scenarios {
  set_time_limit(5m)
  two_worlds.run(play, worlds => {
    v = valley()
    outsiders = [copy v.bo.client, anonymous()]
    _ = worlds.secretly_either(
      owner: v.rider,
      outsiders: outsiders,
      () => v.rider.post_call(Server.people.invite("Dee", "dee@example.com", :grower)),
      () => v.rider.post_call(Server.people.invite("Dee", "amy@example.com", :grower)),
    )

    // two_worlds can't make up a closing that's taken.
    _ = v.bo.take_turn(0s)
    try_remaining_routes(v, outsiders, id_of(v.rider, "bo"))
  })
}

test "no other grower or visitor can tell that a question has been asked" with scenarios {
  set_time_limit(5m)
  two_worlds.run(play, worlds => {
    v = valley()
    asking = Server.questions.ask(v.cy.take_turn(1h), "Is Ann skimming?")
    anns_question = Server.questions.ask(v.ann.take_turn(1h), "Was I shorted?")
    outsiders = [copy v.ann.client, anonymous()]
    _ = worlds.secretly(
      owner: v.cy.client,
      outsiders: outsiders,
      () => v.cy.client.post_call(asking),
    )

    // Only a question about her own turn gets as far as the saved ones. The second is refused.
    for _ in 0..2 { _ = v.ann.client.post_call(anns_question) }
    try_remaining_routes(v, outsiders, id_of(v.rider, "ann"))
  })
}

// two_worlds can't make up these calls by itself, so each outsider sends them in the scene.
fn try_remaining_routes(v: Valley, outsiders: [TestClient], grower_id: Str) {
  tail = copy v.rider.send(Server.farms.list())[2].details
  taking_tail = Edit.of(tail, FarmDetails { ..tail, grower_id })
  missed = TurnDetails { ..hours(1, 2), flow: 12.1 }
  renaming = Edit.of(SeasonDetails { name: "Summer 2027" }, SeasonDetails { name: "Mine" })
  for i, outsider in outsiders {
    _ = outsider.post_call(Server.seasons.post_flow(1))
    _ = outsider.post_call(Server.seasons.update(1, renaming))
    _ = outsider.post_call(v.cy.missed_turn(missed))
    _ = outsider.post_call(Server.farms.update(v.cy.farm_id, taking_tail))
    _ = outsider.post_call(Server.sample.load())
    _ = outsider.post_call(Server.reset.send_link("dee@example.com"))
    _ = outsider.post_call(Server.reset.set_password("a-guessed-code", "another-password"))

    // A reset only gets further with a real code, so each also has an invitation of their own.
    since = checkpoint()
    v.rider.send(Server.people.invite("Guest", "guest{i}@example.com", :grower))
    outsider.send(Server.reset.set_password(mailed_code("guest{i}", since), "a-password"))
  }
}

fn play_in_season(scene: fn()) {
  play(() => {
    rider = signed_in("rider")
    rider.send(new_season())
    rider.send(Server.seasons.post_flow(12.1))
    scene()
  })
}

const all_but_public_routes = "/_calls/* except /_calls/account/join /_calls/account/sign_in "
  + "/_calls/account/me /_calls/board/current /_calls/reset/* /_calls/session /_calls/sign_out"

// This is called for each of two users, on one server. If the test can't make an export work, it
// prints a line to add here, and a release waits for that.
fn set_up_users(name: Str) -> Customer {
  (signed_out, rider) = (joined("old-{name}"), signed_in("rider"))
  expect signed_out.post("/_calls/sign_out", "").status() == 204
  (leaver, leaver_id) = invited("left-{name}", :rider)
  (disabled, disabled_id) = invited("gone-{name}", :rider)
  rider.send(Server.people.set_disabled(disabled_id, true))

  // These turns take no time, so both users' farms stay level, and either may open.
  grower = grower_of(rider, name, "Farm {rider.send(Server.farms.list()).size}", 1, 10)
  grower.client.send(Server.gates.stand_aside(grower.farm_id, false))
  grower.client.send(Server.questions.ask(grower.take_turn(0s), "A question from {name}"))
  Customer {
    people: [grower.client],
    staff: [copy rider],  // They may see every user's data.
    staff_only: [
      "/_calls/corrections/*",
      "/_calls/farms/*",
      "/_calls/people/*",
      "/_calls/questions/answer",
      "/_calls/sample/*",
      "/_calls/seasons/*",
    ],
    refused: [(signed_out, "/_calls/account/my_name"), (disabled, all_but_public_routes)],
    leavers: [(leaver, rider.new_call(Server.people.set_disabled(leaver_id, true)))],
  }
}
