// Tests a mesh at each precision in turn, and finds the lowest that stays clean.
import ./geometry { Triangle }
import ./outline { Outline }
import ./precision { Bits }
import ./trial { Trial, is_clean }

pub data Sweep {
  trials: List<Trial>,   // from the finest precision to the coarsest
  lowest_clean: Bits?,   // none if even the finest fails
  first_failure: Bits?,  // the finest precision that fails
}

// Whether a precision passes, along with every finer one that's tested.
pub spec fn stays_clean(outline: Outline, mesh: [Triangle], finest: Bits, bits: Bits) -> Bool {
  every finer in bits..=finest { is_clean(outline, mesh, finer) }
}

// The right answer stays clean, and the next precision down fails or isn't tested.
pub spec fn is_lowest_clean(
  answer: Bits?,
  outline: Outline,
  mesh: [Triangle],
  finest: Bits,
  coarsest: Bits,
) -> Bool {
  match answer {
    some(bits) => coarsest <= bits <= finest
      and stays_clean(outline, mesh, finest, bits)
      and (bits == coarsest or not is_clean(outline, mesh, bits - 1))
    none => not is_clean(outline, mesh, finest)
  }
}

pub fn run(outline: Outline, mesh: [Triangle], finest: Bits, coarsest: Bits) -> Sweep {
  require coarsest <= finest
  claim result.trials.size == finest - coarsest + 1
  claim every at, each in result.trials {
    each.bits == finest - at and each.passes() == is_clean(outline, mesh, each.bits)
  }

  claim is_lowest_clean(result.lowest_clean, outline, mesh, finest, coarsest)
  claim (result.first_failure is none) == stays_clean(outline, mesh, finest, coarsest)
  claim if result.first_failure is some(bits) {
    coarsest <= bits <= finest
      and not is_clean(outline, mesh, bits)
      and (bits == finest or stays_clean(outline, mesh, finest, bits + 1))
  }

  trials = List.filled_by(finest - coarsest + 1, at => trial.run(outline, mesh, finest - at))
  failure = trials.find_where(each => not each.passes())
    else return Sweep { trials, lowest_clean: coarsest, first_failure: none }

  lowest_clean: Bits? = if failure == 0 { none } else { finest - failure + 1 }
  Sweep { trials, lowest_clean, first_failure: finest - failure }
}

pub proof fn order_never_affects_the_verdict(
  outline: Outline,
  mesh: [Triangle],
  shuffled: [Triangle],
  finest: Bits,
  coarsest: Bits,
) {
  require is_permutation(mesh, shuffled), coarsest <= finest

  claim run(outline, mesh, finest, coarsest).lowest_clean
    == run(outline, shuffled, finest, coarsest).lowest_clean

  prove every bits in coarsest..=finest {
    is_clean(outline, mesh, bits) == is_clean(outline, shuffled, bits)
  } by {
    trial.order_is_ignored(outline, mesh, shuffled, bits)
  }
}
