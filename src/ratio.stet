// Exact ratios, and their sums. Only claims use this module.
import ./chance { Chance }

pub spec data Ratio { part: Int, whole: Int } where whole > 0

pub spec fn ratio_of(chance: Chance) -> Ratio {
  Ratio { part: chance.yes, whole: chance.yes + chance.no }
}

pub spec fn Ratio.equals(self, other: Ratio) -> Bool { @part * other.whole == other.part * @whole }

pub spec fn Ratio.is_at_most(self, other: Ratio) -> Bool {
  @part * other.whole <= other.part * @whole
}

pub spec fn Ratio.plus(self, other: Ratio) -> Ratio {
  Ratio { part: @part * other.whole + other.part * @whole, whole: @whole * other.whole }
}

pub spec fn Ratio.weighted(self, chance: Chance) -> Ratio {
  Ratio { part: @part * chance.yes, whole: @whole * (chance.yes + chance.no) }
}

pub spec fn sum_of(ratios: [Ratio]) -> Ratio {
  last = ratios.last() else return Ratio { part: 0, whole: 1 }
  sum_of(ratios[..ratios.size - 1]).plus(last)
}

// Equal ratios compare alike with any other.
pub proof fn equals_compare_alike(a: Ratio, b: Ratio, other: Ratio) {
  require a.equals(b)
  claim a.is_at_most(other) == b.is_at_most(other) and other.is_at_most(a) == other.is_at_most(b)
}

pub proof fn adding_to_equals(a: Ratio, b: Ratio, term: Ratio, sum: Ratio) {
  require a.equals(b), sum.equals(a.plus(term))
  claim sum.equals(b.plus(term))
}

proof fn adding_larger_terms(a: Ratio, larger_a: Ratio, b: Ratio, larger_b: Ratio) {
  require a.is_at_most(larger_a), b.is_at_most(larger_b)
  claim a.plus(b).is_at_most(larger_a.plus(larger_b))
}

pub proof fn larger_terms_make_a_larger_sum(smaller: [Ratio], larger: [Ratio]) {
  require smaller.size == larger.size, every at, term in smaller { term.is_at_most(larger[at]) }
  decreases smaller.size
  claim sum_of(smaller).is_at_most(sum_of(larger))

  if smaller.size > 0 {
    last = smaller.size - 1
    larger_terms_make_a_larger_sum(smaller[..last], larger[..last])
    adding_larger_terms(
      sum_of(smaller[..last]),
      sum_of(larger[..last]),
      smaller[last],
      larger[last],
    )
  }
}

pub proof fn zero_adds_nothing(ratios: [Ratio], at: Int) {
  require 0 <= at < ratios.size, ratios[at].part == 0
  decreases ratios.size
  claim sum_of(ratios).equals(sum_of(ratios.without(at)))

  last = ratios.size - 1
  if at < last {
    zero_adds_nothing(ratios[..last], at)

    // Both sums end with the same term.
    prove sum_of(ratios.without(at)) == sum_of(ratios[..last].without(at)).plus(ratios[last])
  }
}
