import test_tabs { css }
import server/scenarios { becomes_true }
import ./helpers { new_season, valley }
import ./main { play }

with scenarios

test "a grower asks about her turn, and the rider finds it on his desk and answers" with test_tabs {
  play(() => {
    v = valley()
    (other_id, id) = (v.ann.take_turn(0s), v.cy.take_turn(4h))
    cy = v.cy.client.open_tab("/turns/{id}")
    cy.type("Is something wrong with this turn?", "I closed at noon")
    cy.click("Ask the rider")
    expect cy.is_visible("The rider hasn't answered yet.") and not cy.is_visible("Ask the rider")
    expect v.ann.client.open_tab("/turns/{id}").count(css(".questions")) == 0

    rider = v.rider.open_tab("/desk")
    expect rider.texts(css(".questions small")) == ["cy, Tail, Mar 1, 1:00 PM"]
    rider.click("I closed at noon")
    rider.type("Your answer", "I saw it open at one")
    rider.click("Answer")
    rider.visit("/turns/{other_id}")
    expect rider.count(css(".questions")) == 0
    rider.click("Desk")
    expect rider.count(css(".questions")) == 0

    expect becomes_true(10s, () => cy.is_visible("I saw it open at one"))
    expect cy.value("Is something wrong with this turn?") == ""
    cy.click("Log")
    expect cy.texts(css(".questions .badge")) == ["Answered"]
  })
}

test "a grower asks only about their own turns, one question at a time, and can't answer" {
  play(() => {
    v = valley()
    asking = Server.questions.ask(v.cy.take_turn(1h), "Why?")
    expect v.ann.client.send(asking) fails e
      and e.message == "You can only ask about your own turns."
    v.cy.client.send(asking)
    expect v.cy.client.send(asking) fails e and e.message.starts_with("The rider has yet to answer")
    expect v.ann.client.send(Server.questions.list()).is_empty()

    answering = Server.questions.answer(v.cy.client.send(Server.questions.list())[0].id, "Because.")
    expect v.cy.client.send(answering) fails e and e.kind is :forbidden
    v.rider.send(answering)
    expect v.rider.send(answering) fails e and e.message == "That question has just been answered."

    v.rider.send(new_season(ending: 1, supply: 50))
    expect v.cy.client.send(asking) fails e and e.message == "That turn's season is over."
  })
}
