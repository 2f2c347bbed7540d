// Whole multiples of a step, such as the lengths that a spacer is cut to, or an iris's settings.
import big { Integer }
import ./inequalities { cancel_sides }
import ./number { Number }
import ./surd { NonNegative, Positive, Surd, floor }
import ./value { Value }

pub spec fn is_multiple(length: Number, step: Number) -> Bool {
  opaque

  any count: Integer { length == Number.of(count.value()).times(step) }
}

// How many whole steps fit in a length.
pub fn steps_in(length: Surd, step: Positive) -> Integer {
  claim Number.of(result.value()).times(step.number()).at_most(length.number())
  claim not Number.of(result.value() + 1).times(step.number()).at_most(length.number())

  count = floor(length.over(step))

  // `floor` isn't proved, since the whole-number square root that it uses isn't.
  if not multiple(count, step).at_most(length) or multiple(count.add_int(1), step).at_most(length) {
    panic("the length is between two multiples")
  }

  count
}

pub fn multiple(count: Integer, step: Positive) -> NonNegative {
  claim result.number() == Number.of(count.value()).times(step.number())
  claim is_multiple(result.number(), step.number())

  Surd.fraction(count, Integer.from_int(1)).times(step)
}

pub proof fn multiples_keep_order(a: Int, b: Int, step: Number) {
  require step.is_in(0), step.sign() > 0
  claim Number.of(a).times(step).at_most(Number.of(b).times(step)) == (a <= b)

  cancel_sides(step, Number.of(a), Number.of(b))
  number.negation_of_value(Value.of(b))
  number.sum_of_values(Value.of(a), Value.of(b).negated())
  number.sign_of_value(Value.of(a).minus(Value.of(b)))
}
