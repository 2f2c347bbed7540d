// The command line, and the checks on each number in it.
import big { Integer }
import cli
import ./light { Beam }
import ./notation { meaning }
import ./number as numbers { Number }
import ./numerals
import ./optics { Lens, Target }
import ./spacers { Cutting }
import ./surd { NonNegative, NonZero, Positive, Rational, exact_quotient }
import ./value { Value }

// Finds the gaps at which two or three stock lenses relay an image, and checks every rim.
// Write each LENS as FOCAL:DIAMETER or FOCAL:DIAMETER:MOUNT, such as 50:25.4 or -75:25:8.
// Lengths are in millimeters. A number may be a decimal, or a fraction such as 1/3.
pub data Options {
  lenses: List<Text>,
  object: Text,            // from the object to the first lens
  magnification: Text,     // positive for an upright image, negative for an upside-down one
  length: Text,            // from the object to the image
  pair_slack: Text = "0",  // how far two lenses may miss that length
  mount: Text = "5",       // the thickness of a mount, where a LENS doesn't give one
  field: Text = "0",       // the object's diameter
  beam: Text?,             // the light's diameter at the first lens, if it doesn't just fill it
  error: Text = "0.1",     // the spacing error whose effect is shown
  step: Text?,             // choose spacers that are whole multiples of this
  size_within: Text?,      // with --step, how far off the size may be at worst
  length_within: Text?,    // with --step, how far the length as cut may be from the exact one
  iris: Text?,             // say where to set an iris that opens to whole multiples of this
  top: Text?,              // show only the first N arrangements
  rejected: Bool,          // list what was rejected, and why
}

pub Options is cli.Cli {
  lenses as "LENS",
  object as "-o --object MM",
  magnification as "-m --magnification M",
  length as "-l --length MM",
  pair_slack as "--pair-slack MM",
  mount as "--mount MM",
  field as "--field MM",
  beam as "--beam MM",
  error as "--error MM",
  step as "--step MM",
  size_within as "--size-within PERCENT",
  length_within as "--length-within MM",
  iris as "--iris MM",
  top as "--top N"
}

pub data Request {
  stock: List<Lens>,
  target: Target,
  beam: Beam,
  error: Positive,
  cutting: Cutting? = none,
  iris: Positive? = none,  // From one click stop to the next.
  top: Integer? = none,
  lists_rejected: Bool,
}

pub data Mistake { message: Text }

// Whether each number is the one that was typed for it.
pub spec fn Request.is_as_typed(self, options: Options) -> Bool {
  @target.object_distance.number() == meaning(options.object)
    and @target.magnification.number() == meaning(options.magnification)
    and @target.length.number() == meaning(options.length)
    and @target.pair_slack.number() == meaning(options.pair_slack)
    and @beam.field.number() == meaning(options.field)
    and @beam.width?.number() == options.beam.map(text => meaning(text))
    and @error.number() == meaning(options.error)
    and @cutting?.step.number() == options.step.map(text => meaning(text))
    and @cutting?.size_within?.number() == options.size_within.map(text => meaning(text))
    and @cutting?.length_within?.number() == options.length_within.map(text => meaning(text))
    and @iris?.number() == options.iris.map(text => meaning(text))
    and @top.map(most => Number.of(most.value())) == options.top.map(text => meaning(text))
    and @stock.size == options.lenses.size
    and every at, each in @stock {
      is_typed_lens(each, options.lenses[at], meaning(options.mount))
    }
}

spec fn is_typed_lens(found: Lens, text: [u8], usual_mount: Number) -> Bool {
  opaque

  parts = text.parts(':')
  2 <= parts.size <= 3
    and found.focal_length.number() == meaning(parts[0])
    and found.diameter.number() == meaning(parts[1])
    and found.mount.number() == if parts.size == 3 { meaning(parts[2]) } else { usual_mount }
}

pub fn Request.of(options: Options) -> Request {
  claim if succeeds { result.is_as_typed(options) }

  if options.lenses.size < 2 {
    fail Mistake { message: "give at least two lenses, each as FOCAL:DIAMETER" }
  }

  mount = positive("--mount", options.mount)
  var stock = List<Lens>()
  for at, text in options.lenses {
    invariant stock.size == at

    stock.push(lens("L{at + 1}", text, mount))
  }

  target = Target {
    object_distance: positive("--object", options.object),
    magnification: non_zero("--magnification", options.magnification),
    length: positive("--length", options.length),
    pair_slack: non_negative("--pair-slack", options.pair_slack),
  }

  if target.length.at_most(target.object_distance) {
    fail Mistake { message: "--length runs from the object, so it has to be more than --object" }
  }

  width: Positive? = if options.beam is some(text) { positive("--beam", text) } else { none }
  beam = Beam { field: non_negative("--field", options.field), width }
  error = positive("--error", options.error)
  cutting = cutting_of(options)
  iris: Positive? = if options.iris is some(text) { positive("--iris", text) } else { none }
  top: Integer? = if options.top is some(text) { count("--top", text) } else { none }
  Request { stock, target, beam, error, cutting, iris, top, lists_rejected: options.rejected }
}

fn cutting_of(options: Options) -> Cutting? {
  size_within = limit("--size-within", options.size_within, options.step)
  length_within = limit("--length-within", options.length_within, options.step)
  Cutting { step: positive("--step", try options.step), size_within, length_within }
}

fn limit(what: Str, given: Text?, step: Text?) -> NonNegative? {
  text = try given
  if step is none { fail Mistake { message: "{what} needs --step" } }
  non_negative(what, text)
}

fn lens(name: Str, text: Str, usual_mount: Positive) -> Lens {
  claim if succeeds { is_typed_lens(result, text, usual_mount.number()) }

  parts = text.split(':').list()
  if not (2 <= parts.size <= 3) {
    fail Mistake {
      message: "{name} has to be FOCAL:DIAMETER or FOCAL:DIAMETER:MOUNT, not \"{text}\"",
    }
  }

  focal_length = non_zero("{name}'s focal length", parts[0])
  diameter = positive("{name}'s diameter", parts[1])
  mount = if parts.size == 3 { positive("{name}'s mount", parts[2]) } else { usual_mount }
  Lens(name, focal_length, diameter, mount)
}

fn number(what: Str, text: Str) -> Rational {
  numerals.parse(text)
    else fail Mistake { message: "{what} has to be a number such as 12.5 or 1/3, not \"{text}\"" }
}

fn positive(what: Str, text: Str) -> Positive {
  claim if succeeds { result.number() == meaning(text) }

  Positive.of(number(what, text)) else fail Mistake { message: "{what} has to be more than 0" }
}

fn non_negative(what: Str, text: Str) -> NonNegative {
  claim if succeeds { result.number() == meaning(text) }

  NonNegative.of(number(what, text)) else fail Mistake { message: "{what} can't be negative" }
}

fn non_zero(what: Str, text: Str) -> NonZero {
  claim if succeeds { result.number() == meaning(text) }

  NonZero.of(number(what, text)) else fail Mistake { message: "{what} can't be 0" }
}

fn count(what: Str, text: Str) -> Integer {
  claim if succeeds { Number.of(result.value()) == meaning(text) }

  if numerals.parse(text) is some(given) and given.sign() > 0 {
    if exact_quotient(given.whole, given.denominator) is some(whole) {
      proof numbers.equal_values(given.value(), Value.of(whole.value()))
      return whole
    }
  }

  fail Mistake { message: "{what} has to be a whole number from 1 up, not \"{text}\"" }
}
