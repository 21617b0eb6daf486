// A grower can't change a finished turn, so they ask the rider about it. That stays between them.
import calls
import server/backend { Staff, Tx, User }
import server/private_rows { Private }
import ../share/units
import ../share/units { Minute }
import ./access
import ./account
import ./state { Message, Question, State }

pub type MessageText = Message

pub data ShownQuestion {
  key id: Text,
  turn_id: Text,
  farm: Text,
  asker: Text,
  at: Minute,
  text: Text,
  answer: Text?,
}

// Gives this season's, newest first. A rider gets everyone's, and a grower only their own.
export query list(user: User, db: State) -> List<ShownQuestion> {
  shown = access.questions(db, user).map((((_, id), stored)) => show(db, user, id, stored))
  shown.reversed().filter_map(it => it)
}

fn show(db: State, user: User, id: Str, stored: Private<Question>) -> ShownQuestion? {
  question = try access.question(user, stored)
  ShownQuestion {
    id,
    turn_id: question.turn_id,
    farm: try db.farms.get((try db.turns.get(question.turn_id)).farm_id)?.name,
    asker: account.name_of(db, stored.owner),
    at: question.at,
    text: question.text,
    answer: question.answer,
  }
}

export mutation ask(user: User, edit db: State, edit tx: Tx, turn_id: Text, text: MessageText) {
  turn = access.turn(db, turn_id)
  if access.refusal_to_ask(db, user, turn) is some(reason) { fail calls.forbidden(reason) }

  is_waiting = access.questions(db, user).any(((_, stored)) => {
    stored.owner == user.id
      and access.question(user, stored) is some(earlier)
      and earlier.turn_id == turn_id
      and earlier.answer is none
  })

  if is_waiting {
    fail calls.invalid("The rider has yet to answer your last question about this turn.")
  }

  question = Question { turn_id, at: units.minute_of(tx.now), text }
  db.questions.insert((turn.season, tx.new_id()), Private(tx.user_id, question))
}

export mutation answer(rider: Staff, edit db: State, id: Text, text: MessageText) {
  key = (db.season_number, copy id)
  stored = db.questions.get(key) else fail calls.not_found("That question's season is over.")
  question = access.question(User.of_staff(rider), stored) else panic("a rider may read them all")
  if question.answer is not none { fail calls.invalid("That question has just been answered.") }

  db.questions.put(key, Private(stored.owner, Question { ..question, answer: text }))
}
