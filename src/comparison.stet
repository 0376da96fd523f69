// Fits each shape to a trial, and judges which of them fit about as well as the closest.
import ./blocks { Adjusted }
import ./shapes { Curve, Field, Shape }
import ./trial { Trial }

// How closely each shape fits a trial. The lists are in the order of `Shape.all`.
pub data Comparison {
  adjusted: Adjusted,
  curves: List<Curve>,
  errors: List<F64>,
  yardstick: Yardstick,
}

pub fn compare(trial: Trial) -> Comparison {
  claim fails == (blocks.remove_differences(trial) fails)
  claim if succeeds { result.curves.size == result.errors.size == Shape.all.size }
  claim if succeeds {
    result.errors.any(error => result.yardstick.is_about_as_good(error))
  }

  claim if succeeds { identical(result.adjusted, blocks.remove_differences(trial)) }
  claim if succeeds {
    every i, curve in result.curves {
      identical(curve, shapes.fit(Shape.all[i], Field(trial)))
        and identical(result.errors[i], curve.error_on(trial))
    }
  }

  // Wherever the cutoff lies, a shape is left out only for one that answers and fits better.
  claim if succeeds {
    every error in result.errors {
      result.yardstick.is_about_as_good(error)
        or result.errors.any(other => other < error and result.yardstick.is_about_as_good(other))
    }
  }

  adjusted = blocks.remove_differences(trial)
  field = Field(trial)
  curves = Shape.all.map(shape => shapes.fit(shape, field))
  errors = curves.map(curve => curve.error_on(trial))
  yardstick = Yardstick(trial, adjusted, errors)
  Comparison { adjusted, curves, errors, yardstick }
}

// Judges a sum of squared errors against the closest fit's.
pub data Yardstick {
  least: F64,
  freedom: Int,   // strips, less the parameters of the blocks and a shape
  rounding: F64,  // a difference this small comes from the arithmetic, and not from the field
}

fn Yardstick.new(trial: Trial, adjusted: Adjusted, errors: [F64]) -> Yardstick {
  claim errors.any(error => identical(error, result.least))
  claim errors.all(error => not (error < result.least))

  Yardstick {
    least: errors.min_by(error => error) else panic("there are shapes"),
    freedom: trial.strips.size - adjusted.block_effects.size - 2,
    rounding: 1e-12 * trial.strips.sum(strip => strip.yield * strip.yield),
  }
}

// The shapes all have three parameters, so this is Mallows' Cp within 4 of the least. The usual
// cutoff of 2 hid the true shape's answer in about one simulated trial in nine. With no strips to
// spare for measuring the noise, nothing can be ruled out.
pub fn Yardstick.is_about_as_good(self, error: F64) -> Bool {
  // The closest fit passes here, whatever the arithmetic below would come to.
  if not (error > @least) { return true }
  @freedom == 0 or error - @least <= 4.0 * @least / F64(@freedom) + @rounding
}

// An F test at 5%. With two parameters beyond a flat line, p = (least / flat)^(freedom / 2).
pub fn Yardstick.could_be_chance(self, flat: F64) -> Bool {
  @freedom > 0 and @least + @rounding >= flat * F64(0.05).pow(2.0 / F64(@freedom))
}
