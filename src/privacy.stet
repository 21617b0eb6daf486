// Proves what the replies can't give away, by making each one twice. Nothing calls this code.
import server/backend { Now, Tx, User }
import server/private_rows { Private }
import server/store
import ./access
import ./account
import ./board
import ./questions
import ./roles { Role }
import ./state { Message, Question, State, UserName }
import ./turns

// A refusal can give a secret away too, so it's compared like any other reply.
type Outcome<T, E> = replied(T) | refused(E)

fn outcome<T, E>(f: fn() -> T fails E) -> Outcome<T, E> {
  :replied(f() catch failure { return :refused(failure) })
}

fn agree<T, E>(a: State, b: State, query: fn(State) -> T fails E) -> ProofOnly<Bool> {
  (first, second) = (outcome(() => query(a)), outcome(() => query(b)))
  proof_only(identical(first, second))
}

// These are all the queries that a grower may call, apart from the list of questions. Add a line
// for each new one.
pub fn questions_change_no_other_query(
  edit db: State,
  user: User,
  now: Now,
  season: Int?,
  turn_id: Text,
  take other_questions: store.Table<(Int, Text), Private<Question>>,
) -> ProofOnly<Bool> fails nothing {
  claim result

  was = copy db
  db.questions = other_questions
  same_board = agree(was, db, it => board.current(it, now))
  same_log = agree(was, db, it => turns.log(user, it, season))
  same_turn = agree(was, db, it => turns.one(user, it, turn_id))
  same_account = agree(was, db, it => (account.me(user, it), account.my_name(user, it)))
  proof_only(same_board and same_log and same_turn and same_account)
}

// The board is public, so it's the same whatever people are called.
pub fn names_change_no_board(
  edit db: State,
  now: Now,
  take other_names: store.Table<Text, UserName>,
) -> ProofOnly<Bool> fails nothing {
  claim result

  was = copy db
  db.names = other_names
  agree(was, db, it => board.current(it, now))
}

// Adding or changing someone else's question makes no difference to a grower's list of questions,
// or to whether and why their own is refused.
pub fn others_questions_change_nothing(
  edit db: State,
  edit tx: Tx,
  user: User,
  key: (Int, Text),
  take row: Private<Question>,
  turn_id: Text,
  text: Message,
) -> ProofOnly<Bool> fails nothing {
  claim result

  is_theirs = row.owner == user.id or db.questions.get(key)?.owner == user.id
  if is_theirs or user.role >= Role.rider.rank() { return proof_only(true) }

  var was = copy db
  db.questions.put(key, row)
  proof same_members_sorted(
    access.readable_questions(was, user),
    access.readable_questions(db, user),
    (a, b) => a.0 < b.0,
  )

  same_list = agree(was, db, it => questions.list(user, it))

  // allow(lost-edit): only the reply matters here
  asked_before = outcome(() => questions.ask(user, edit was, edit tx, turn_id, text))
  asked_after = outcome(() => questions.ask(user, edit db, edit tx, turn_id, text))
  proof_only(same_list and identical(asked_before, asked_after))
}
