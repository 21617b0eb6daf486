// Lemmas about the ranking and the fair shares.
part of ditch

proof fn per_share_keeps_order(a: Gate, b: Gate) {
  claim if a.is_behind(b) { per_share(a) < per_share(b) }

  if a.is_behind(b) {
    prove a.shares * b.shares <= 100_000_000
    prove (per_share(a) + 1) * b.shares * a.shares <= b.delivered * 100_000_000 * a.shares
    prove (per_share(a) + 1) * b.shares <= b.delivered * 100_000_000
  }
}

proof fn first_fair_shares_add_up(ditch: Ditch, count: Int) {
  require 0 <= count <= ditch.gates.size

  spec all_shares = ditch.gates.sum(it => it.shares)
  spec exact = (ditch.books.supply - ditch.books.lost) * ditch.gates[..count].sum(it => it.shares)
  spec given = ditch.gates[..count].sum(it => ditch.fair_share(it))
  claim given * all_shares <= exact <= (given + count) * all_shares - count

  if count > 0 { first_fair_shares_add_up(ditch, count - 1) }
}
