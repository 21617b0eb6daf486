// Who may see and do what. An export that takes `Staff` is only for riders. Every other test of who
// the caller is belongs here.
import calls
import ./state { Farm, State }

pub fn farm(db: State, id: Str) -> Farm {
  db.farms.get(id) else fail calls.not_found("That farm isn't on the ditch.")
}
