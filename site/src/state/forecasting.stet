// What the advised joint passes. It's worked out on another core, so the sound and a drag go on.
import worker
import ../rules/forecast { Forecast, Question }
import ./comparing
import ./workshop

pub type Outlook = awaited | known(Forecast) | unavailable

live question: Question? = if (comparing.partners, comparing.focus)
    is (some(partners), some(pair)) {
  forecast.question_about(workshop.design.without_phrase(), partners, pair)
} else {
  none
}

// An answer is kept with its question, so it can't be shown for any other.
var answered: (Question, Outlook)? = none

// This is none if there's nothing to work out.
pub live outlook: Outlook? = match (@question, @answered) {
  (none, _) => none
  (some(current), some((asked, answer))) if asked == current => answer
  else => :awaited
}

task work_out {
  restart on @question

  asked = @question else return

  // Stopping a trial ends its worker, so a drag mustn't start one at every move.
  await sleep(100ms)
  found = await worker.run(() => asked.answer())
  @answered = (asked, if found is some(answer) { :known(answer) } else { :unavailable })
}
