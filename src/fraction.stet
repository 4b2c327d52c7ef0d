// A tangle's fraction, and how moves change it.
must only panic explicitly

import big { Integer, Nat }
import ./model { Ratio, alike, played }
import ./moves { Run, repeated, spelled }

// Infinity is 1/0. The numbers have no limit, since 200 moves can overflow 64 bits.
pub type Fraction { pub readonly top: Integer, pub readonly bottom: Integer }
  claim @bottom.value() > 0 or (@bottom.value() == 0 and @top.value() > 0)
  claim model.is_reduced(Ratio { top: @top.value(), bottom: @bottom.value() })

pub spec fn Fraction.ratio(self) -> Ratio { Ratio { top: @top.value(), bottom: @bottom.value() } }

// How a reduced fraction is printed.
pub spec fn written(ratio: Ratio) -> [u8] {
  if ratio.bottom == 0 { return "infinity".bytes }
  if ratio.bottom == 1 { return signed_decimal(ratio.top) }
  signed_decimal(ratio.top) + ['/'] + signed_decimal(ratio.bottom)
}

Fraction is Shown {
  fn text(self) -> Text {
    claim result == written(@ratio())

    match @bottom.to_int() {
      some(0) => "infinity"
      some(1) => "{@top}"
      else => "{@top}/{@bottom}"
    }
  }
}

// Returns the tangle that the runs make from untangled ropes.
pub fn Fraction.tied_by(runs: [Run]) -> Fraction {
  claim alike(result.ratio(), played(model.untangled(), spelled(runs)))
  claim never panics except ["deep recursion"]

  prove model.make_one(model.Multiples { of_top: 0, of_bottom: 1 }, model.untangled())
  Fraction { top: Integer.from_int(0), bottom: Integer.from_int(1) }.after_all(runs)
}

pub fn Fraction.after_all(self, runs: [Run]) -> Fraction {
  claim alike(result.ratio(), played(@ratio(), spelled(runs)))
  claim never panics except ["deep recursion"]

  var fraction = self
  for at, run in runs {
    invariant alike(fraction.ratio(), played(@ratio(), spelled(runs[..at])))

    spec singles = repeated(run.figure, run.count.value())
    proof model.played_in_turn(@ratio(), spelled(runs[..at]), singles)
    proof model.scale_is_kept(played(@ratio(), spelled(runs[..at])), -1, singles)
    fraction = fraction.after(run)
  }

  fraction
}

pub fn Fraction.after(take self, run: Run) -> Fraction {
  claim alike(result.ratio(), played((old self).ratio(), repeated(run.figure, run.count.value())))

  proof model.leap_is_right(@ratio(), run.figure, run.count.value())
  proof model.leap_stays_reduced(@ratio(), run.figure, run.count.value())
  count = run.count.to_integer()
  match run.figure {
    :twist => with_sign_on_top(@top.add(count.mul(@bottom)), @bottom)
    :rotate => if run.count.is_odd() { with_sign_on_top(@bottom.neg(), @top) } else { self }
    :bottom_twist => with_sign_on_top(@top, @bottom.add(count.mul(@top)))
  }
}

// Returns the tangle that has every crossing the other way, whose fraction is the negative.
pub fn Fraction.mirrored(self) -> Fraction {
  claim alike(result.ratio(), model.mirrored(@ratio()))

  proof model.mirror_stays_reduced(@ratio())
  with_sign_on_top(@top.neg(), @bottom)
}

pub fn Fraction.is_same(self, other: Fraction) -> Bool {
  claim result == (@ratio() == other.ratio())
  claim never panics

  // Two tangles with one value are never told apart by how it's written.
  claim result == model.is_equal(@ratio(), other.ratio()) by {
    if model.is_equal(@ratio(), other.ratio()) {
      model.reduced_form_is_unique(@ratio(), other.ratio())
    }
  }

  @top.compare(other.top) == 0 and @bottom.compare(other.bottom) == 0
}

fn with_sign_on_top(take top: Integer, take bottom: Integer) -> Fraction {
  proved require model.is_reduced(Ratio { top: top.value(), bottom: bottom.value() })
  claim alike(result.ratio(), Ratio { top: top.value(), bottom: bottom.value() })

  proof model.signs_stay_reduced(Ratio { top: top.value(), bottom: bottom.value() })
  if bottom.negative or (bottom.is_zero() and top.negative) {
    Fraction { top: top.neg(), bottom: bottom.neg() }
  } else {
    Fraction { top, bottom }
  }
}
