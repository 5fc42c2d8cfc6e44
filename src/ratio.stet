// Exact ratios, and their sums. Only claims use this module.
import ./chance { Chance }

pub spec data Ratio { part: Int, whole: Int } where whole > 0

pub spec fn Ratio.equals(self, other: Ratio) -> Bool { @part * other.whole == other.part * @whole }

pub spec fn Ratio.is_at_most(self, other: Ratio) -> Bool {
  @part * other.whole <= other.part * @whole
}

pub spec fn Ratio.plus(self, other: Ratio) -> Ratio {
  Ratio { part: @part * other.whole + other.part * @whole, whole: @whole * other.whole }
}

pub spec fn Ratio.weighted(self, chance: Chance) -> Ratio {
  Ratio { part: @part * chance.yes, whole: @whole * (chance.yes + chance.no) }
}

pub spec fn sum_of(ratios: [Ratio]) -> Ratio {
  last = ratios.last() else return Ratio { part: 0, whole: 1 }
  sum_of(ratios[..ratios.size - 1]).plus(last)
}

pub proof fn larger_terms_make_a_larger_sum(smaller: [Ratio], larger: [Ratio]) {
  require smaller.size == larger.size, every at, term in smaller { term.is_at_most(larger[at]) }
  decreases smaller.size
  claim sum_of(smaller).is_at_most(sum_of(larger))

  if smaller.size > 0 {
    last = smaller.size - 1
    larger_terms_make_a_larger_sum(smaller[..last], larger[..last])
  }
}
