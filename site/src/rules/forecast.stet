// What a joint on the best spots passes in the whole instrument, and how stiff it has to be. Other
// springs bend a part's resonances, so this goes by trials, which are too slow for the page's
// thread.
import ../physics/trial { Share }
import ./instrument { Instrument, Stiffness, stiffest }
import ./parts { Part, longest_ring }
import ./sharing { Match, Partners }

const one_percent = trial.whole / 100
const enough = 20 * one_percent

// Why little passes.
pub type Trouble = needs(Stiffness) | out_of_tune | fades | unexplained

pub type Forecast {
  pub readonly stiffness: Stiffness,
  passes: Share,
  pub readonly trouble: Trouble?,
}
  // There's never too little without a warning, nor a warning without cause.
  claim (@trouble is not none) == (@passes < 200_000_000)

// The design has the joint in it, at `index`, even if that's only suggested so far.
pub type Question {
  design: Instrument,
  partners: Partners,
  pair: Match,
  index: Size,
  pub readonly is_suggested: Bool,
}

// This is about the joint that's on the best spots, or else the suggested one. It's none if she has
// to cut joints first.
pub fn question_about(take design: Instrument, partners: Partners, pair: Match) -> Question? {
  if partners.best_placed(pair, design) is some(index) {
    return Question { design, partners, pair, index, is_suggested: false }
  }

  (joint, index) = (partners.suggest(pair, design), design.joints.size)
  if partners.opposes(pair, design, joint.from.spot, joint.to.spot) { return none }
  if not design.join(joint) { return none }
  Question { design, partners, pair, index, is_suggested: true }
}

fn Question.stiffness(self) -> Stiffness { @design.joints[@index].stiffness }

fn Question.passes_at(self, stiffness: Stiffness) -> Share {
  var tried = copy @design
  tried.set_stiffness(@index, stiffness)
  trial.passed(tried, @partners.first.id, @pair.first, @partners.second.id)
}

pub fn Question.answer(self) -> Forecast {
  claim result.passes == @passes_at(result.stiffness)

  // A suggestion is stiffened only as far as it has to be, or as far as does any good.
  claim if @is_suggested {
    result.stiffness >= @stiffness() and is_best(self, @stiffness(), result.stiffness)
  } else {
    result.stiffness == @stiffness()
  }

  // A joint that's already there is told the softest stiffness that's enough, if there is one.
  claim if result.trouble is some(:needs(named)) {
    not @is_suggested and @passes_at(named) >= enough and is_best(self, 1, named)
  }

  claim if not @is_suggested and result.trouble is some(:out_of_tune | :fades | :unexplained) {
    every stiffness: Stiffness { @passes_at(stiffness) < enough }
  }

  // Fading is blamed only if longer rings would really help, and isn't passed over if they would.
  spec lasting = @ringing_longest().passes_at(result.stiffness)
  claim if result.trouble is some(:fades | :unexplained) {
    (result.trouble == :fades) == (lasting > 0 and lasting >= 2 * result.passes)
  }

  (stiffness, passes) = if @is_suggested {
    @best_from(@stiffness())
  } else {
    (@stiffness(), @passes_at(@stiffness()))
  }

  if passes >= enough { return Forecast { stiffness, passes, trouble: none } }
  if not @is_suggested {
    (better, most) = @best_from(instrument.softest)
    if most >= enough {
      return Forecast { stiffness, passes, trouble: :needs(better) }
    }
  }

  trouble: Trouble = if doubles(passes, @in_tune()?.passes_at(stiffness) else passes) {
    :out_of_tune
  } else if doubles(passes, @ringing_longest().passes_at(stiffness)) {
    :fades
  } else {
    :unexplained
  }

  Forecast { stiffness, passes, trouble }
}

fn doubles(before: Share, after: Share) -> Bool { after > before and after >= 2 * before }

// From `softest` up, it's the first that passes enough. If none does, it's the first that passes
// most.
spec fn is_best(question: Question, softest: Stiffness, chosen: Stiffness) -> Bool {
  passes = question.passes_at(chosen)
  every other: Stiffness {
    if softest <= other < chosen {
      question.passes_at(other) < min(passes, enough)
    } else if other > chosen {
      passes >= enough or question.passes_at(other) <= passes
    }
  }
}

fn Question.best_from(self, softest: Stiffness) -> (Stiffness, Share) {
  claim result.0 >= softest and result.1 == @passes_at(result.0)
  claim is_best(self, softest, result.0)

  var best = softest, most = @passes_at(softest)
  for stiffness in softest + 1..=stiffest {
    if most >= enough { break }
    passes = @passes_at(stiffness)
    if passes > most { (best, most) = (stiffness, passes) }
  }

  (best, most)
}

// The same question once they're tuned exactly. If the second part can't go that far, the first
// may.
fn Question.in_tune(self) -> Question? {
  swapped = Partners { first: @partners.second, second: @partners.first }
  back = Match { first: @pair.second, second: @pair.first, cents: -@pair.cents }
  var tuned = copy self
  tuned.design.put(@partners.in_tune(@pair) else try swapped.in_tune(back))
  tuned
}

// The same question once both partners ring for 12 s.
fn Question.ringing_longest(self) -> Question {
  var lasting = copy self
  for part in [@partners.first, @partners.second] {
    lasting.design.put(Part { ..part, ring: longest_ring })
  }

  lasting
}

// The nearest whole percent, or none if it's under 1. Too little is never rounded up to enough.
pub fn Forecast.percent(self) -> Int? {
  claim (result is none) == (@passes < 10_000_000)
  claim if result is some(shown) {
    (shown * 10_000_000 - @passes).abs() < 10_000_000 and (shown < 20) == (@trouble is not none)
  }

  if @passes < one_percent { return none }
  nearest = (@passes + one_percent / 2) / one_percent
  if @passes < enough { min(nearest, enough / one_percent - 1) } else { nearest }
}
