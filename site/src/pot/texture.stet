// The figures for a batch of noodles, and the cook's verdict on them.
import json { Json }
import ./burner { Percent }
import ./noodle { Noodle }
import ./scorch
import ./softness

// In percent of the way to al dente.
pub type Doneness = Int where 0 <= it <= 200

pub const least_al_dente = 90
pub const most_al_dente = 120

// A batch with any segment that's firmer than this isn't al dente, whatever the rest is like.
const firmest_allowed = 70

// Anything softer than this is mush, be it a whole batch or one segment.
const softest_allowed = 160

// A bowl that was saved before the softest segment was measured has none, and is judged without it.
// `stuck` counts the stuck noodles, and `scorch` is the worst segment's, rounded down.
pub data Texture {
  mean: Doneness,
  firmest: Doneness,
  softest: Doneness? = none,
  stuck: Size = 0,
  scorch: Percent = 0,
}

pub Texture is Json

pub table Verdict | title: Str | remark: Str {
  crunchy         | "Crunchy"  | "You could pitch a tent with these."
  chalky          | "Chalky"   | "They bend, but there's still a white core."
  patchy          | "Patchy"   | "The tips that stood out of the water are still firm."
  mushy_in_parts  | "Patchy"   | "Some parts have gone to mush."
  al_dente        | "Al dente" | "Springy all the way through."
  soft            | "Soft"     | "A little past their best."
  mush            | "Mush"     | "Call it porridge."
  clumped         | "Clumped"  | "They needed a stir."
  scorched        | "Scorched" | "It tastes of the bottom of the pot."
}

// Only such a bowl can go back in the pot.
pub fn Verdict.is_underdone(self) -> Bool { self is :crunchy | :chalky }

// It's none if there are no noodles.
pub fn texture_of(noodles: [Noodle]) -> Texture? {
  claim (result is none) == noodles.is_empty()

  // No segment is firmer than the firmest that's reported, so a hard tip can't pass as al dente.
  claim if result is some(texture) {
    every noodle in noodles {
      every soft in noodle.softness { soft * 100 >= texture.firmest * softness.al_dente }
    }
  }

  // Nothing that's called al dente has a firm or a mushy segment in it.
  claim if result is some(texture) and texture.verdict() == :al_dente {
    every noodle in noodles {
      every soft in noodle.softness { 70 <= soft * 100 / softness.al_dente <= 160 }
    }
  }

  // Nor has it a stuck noodle or a burnt segment, so no such bowl can earn a stamp.
  claim if result is some(texture) and texture.verdict() == :al_dente {
    every noodle in noodles {
      noodle.stuck is none and every burn in noodle.scorch { burn < scorch.burnt }
    }
  }

  segments = noodles.flat_map(noodle => noodle.softness)
  firmest = try segments.min()
  softest = try segments.max()
  worst = try noodles.flat_map(noodle => noodle.scorch).max()
  Texture {
    mean: percent(segments.sum() / segments.size),
    firmest: percent(firmest),
    softest: percent(softest),
    stuck: noodles.count(noodle => noodle.stuck is not none),
    scorch: worst * 100 / scorch.burnt,
  }
}

fn percent(soft: softness.Softness) -> Doneness { soft * 100 / softness.al_dente }

pub fn Texture.verdict(self) -> Verdict {
  spec is_right = @verdict_on_doneness() == :al_dente
  claim (result == :scorched) == (@scorch == 100)
  claim (result == :clumped) == (is_right and @scorch < 100 and @stuck > 0)
  claim (result == :al_dente) == (is_right and @scorch < 100 and @stuck == 0)
  claim result is :scorched | :clumped or result == @verdict_on_doneness()

  if @scorch == 100 { return :scorched }
  verdict = @verdict_on_doneness()
  if verdict == :al_dente and @stuck > 0 { :clumped } else { verdict }
}

// What the verdict would be if nothing had stuck or scorched.
pub fn Texture.verdict_on_doneness(self) -> Verdict {
  spec is_cooked_through = 90 <= @mean <= 120 and @firmest >= 70
  spec has_mush = @softest is some(161..=200)
  claim (result == :al_dente) == (is_cooked_through and not has_mush)
  claim (result == :mushy_in_parts) == (is_cooked_through and has_mush)

  if @mean < 20 { return :crunchy }
  if @mean < least_al_dente { return :chalky }
  if @mean > softest_allowed { return :mush }
  if @mean > most_al_dente { return :soft }
  if @firmest < firmest_allowed { return :patchy }
  if @softest is some(softest) and softest > softest_allowed { :mushy_in_parts } else { :al_dente }
}
