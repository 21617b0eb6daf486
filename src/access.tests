import server/access_test { Customer }
import server/scenarios { anonymous }
import server/two_worlds
import ./account { joined, signed_in }
import ./helpers { grower_of, start_season, valley }
import ./main { play }
import ./people { invited }
import ./questions
import ./seasons
import ./farms
import ./gates

// This fails if a user can see or change what's another's, or use what's only for riders. It finds
// each export by itself, so whatever is meant to be shared is listed here.
test "each route keeps users apart" with scenarios {
  set_time_limit(5m)
  access_test.run(play_in_season, set_up_users, [
    :shared("/_calls/account/join"), :shared("/_calls/reset/*"), :shared("/_calls/board/current"),
    :shared("/_calls/turns/*"),
  ])
}

// The test above lets a `:shared` route send anything. This one plays a scene twice, changing only
// a secret, and fails if any route then sends an outsider something different.
test "only a rider can tell what a grower's email address is" with scenarios {
  set_time_limit(5m)
  two_worlds.run(play, worlds => {
    (rider, (bo, _)) = (signed_in("rider"), invited("bo"))
    _ = worlds.secretly_either(
      owner: rider,
      outsiders: [bo, anonymous()],
      () => rider.post_call(Server.people.invite("Ann", "ann@example.com", :grower)),
      () => rider.post_call(Server.people.invite("Ann", "amy@example.com", :grower)),
    )
  })
}

test "no other grower or visitor can tell that a question has been asked" with scenarios {
  set_time_limit(5m)
  two_worlds.run(play, worlds => {
    v = valley()
    asking = Server.questions.ask(v.cy.take_turn(1h), "Is Ann skimming?")
    outsiders = [copy v.ann.client, anonymous()]
    _ = worlds.secretly(
      owner: v.cy.client,
      outsiders: outsiders,
      () => v.cy.client.post_call(asking),
    )
  })
}

fn play_in_season(scene: fn()) {
  play(() => {
    rider = signed_in("rider")
    start_season(rider, 100)
    rider.send(Server.seasons.post_flow(12.1))
    scene()
  })
}

// This is called for each of two users, on one server. If the test can't make an export work, it
// prints a line to add here, and a release waits for that.
fn set_up_users(name: Str) -> Customer {
  (signed_out, rider) = (joined("old-{name}"), signed_in("rider"))
  expect signed_out.post("/_calls/sign_out", "").status() == 204
  (leaver, leaver_id) = invited("left-{name}", :rider)

  // These turns take no time, so both users' farms stay level, and either may open.
  grower = grower_of(rider, name, "Farm {rider.send(Server.farms.list()).size}", 1, 10)
  grower.client.send(Server.gates.stand_aside(grower.farm_id, false))
  grower.client.send(Server.questions.ask(grower.take_turn(0s), "A question from {name}"))
  Customer {
    people: [grower.client],
    staff: [copy rider],  // They may see every user's data.
    staff_only: [
      "/_calls/corrections/*",
      "/_calls/farms/*",
      "/_calls/people/*",
      "/_calls/questions/answer",
      "/_calls/sample/*",
      "/_calls/seasons/*",
    ],
    refused: [(signed_out, "/_calls/account/my_name")],
    leavers: [(leaver, rider.new_call(Server.people.set_disabled(leaver_id, true)))],
  }
}
