// Chooses a click stop for an iris at the first lens.
import big { Integer }
import ./inequalities
import ./light { Beam }
import ./multiples { is_multiple, multiple, multiples_keep_order, steps_in }
import ./number { Number }
import ./optics { Layout }
import ./surd { NonNegative, Positive, Surd }
import ./whole_object

// Whether the iris can be set to this width, and no ray from the whole object then hits a rim.
pub spec fn will_do(width: Positive, layout: Layout, field: NonNegative, click: Positive) -> Bool {
  is_multiple(width.number(), click.number()) and Beam { field, width }.clears_every_rim(layout)
}

// The widest multiple of `click` at which the light from the whole object clears every rim, if
// there is one.
pub fn setting_for(layout: Layout, field: NonNegative, click: Positive) -> Positive? {
  claim if result is some(setting) {
    setting.number().sign() > 0 and will_do(setting, layout, field, click)
  }

  // No light is given up: if any width will do, there's a setting, and it's at least as wide.
  claim every width: Positive {
    if will_do(width, layout, field, click) {
      result is some(setting) and width.number().at_most(setting.number())
    }
  }

  :widest_beam(widest, _) = whole_object.limit_of(layout, field) else return none
  below = multiple_below(widest, click)
  prove every width: Positive {
    if width.number().at_most(below.number()) { below.number().sign() > 0 }
  } by {
    inequalities.at_most_itself(width.number())
    inequalities.at_most_itself(below.number())
    if below.number().sign() <= 0 {
      inequalities.chain(width.number(), below.number(), Number.of(0))
    }
  }

  Positive.of(below)
}

// The greatest multiple that's no more than the limit.
fn multiple_below(limit: Surd, click: Positive) -> NonNegative {
  claim is_multiple(result.number(), click.number()) and result.number().at_most(limit.number())
  claim every width: Number {
    if is_multiple(width, click.number()) and width.at_most(limit.number()) {
      width.at_most(result.number())
    }
  }

  count = steps_in(limit, click)
  below = multiple(count, click)
  spec above = Number.of(count.value() + 1).times(click.number())
  prove every other: Integer {
    if Number.of(other.value()).times(click.number()).at_most(limit.number()) {
      Number.of(other.value()).times(click.number()).at_most(below.number())
    }
  } by {
    multiples_keep_order(other.value(), count.value(), click.number())
    multiples_keep_order(count.value() + 1, other.value(), click.number())
    if other.value() > count.value() {
      inequalities.chain(above, Number.of(other.value()).times(click.number()), limit.number())
    }
  }

  below
}
