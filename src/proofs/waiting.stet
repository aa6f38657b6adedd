// A lemma that carries the caps over from the set of waiting purchases to the list that's returned.
part of waiting

proof fn same_bonuses(pooled: [Earning], held: Awards, a: [Name], b: [Name]) {
  require every earning in pooled {
    bonus_after(earning, held, a) == bonus_after(earning, held, b)
  }

  claim is_within_cap(pooled, held, a) == is_within_cap(pooled, held, b)
}
