// A lemma that carries the caps over from the set of waiting purchases to the list that's returned.
part of waiting

proof fn same_bonuses(pooled: [Earning], posted: Awards, a: [Name], b: [Name]) {
  require every earning in pooled {
    bonus_after(earning, posted, a) == bonus_after(earning, posted, b)
  }

  claim is_within_cap(pooled, posted, a) == is_within_cap(pooled, posted, b)
}
