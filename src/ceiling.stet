// Keeps air from being called clear for what earlier shots saw, if the run ended under cloud.
//
// Three tests can each set a ceiling on clear air. One here finds a layer that stopped the laser.
// arrivals.stet finds a layer that's plainly new and may be opaque, and overcast.stet finds cloud
// that's too deep, too scattered or too dimly lit to show as one.
import ./arrivals { first_new_cloud }
import ./hardware { background_gates, echo_gates }
import ./layers { Finding, classify }
import ./opacity { hide_from, hide_unlit, is_clear_only_in_light, only_hides_air }
import ./overcast { first_unreached }
import ./spans { spans_of }
import ./survey { Survey }
import ./tally { Tally }

// Nothing is clear at or above a height that overwhelmed the darkest filter, which stops the laser.
pub spec fn is_clear_only_under_glare(findings: [Finding], tally: Tally) -> Bool {
  every glare in 0..echo_gates {
    if tally.through(:dark).peak_analog[background_gates + glare] >= 4095 {
      every at in glare..findings.size { findings[at] is not :clear }
    }
  }
}

// Returns the findings with nothing clear above a layer that blocked the beam as the run ended.
pub fn hide_blocked(findings: [Finding], survey: Survey) -> List<Finding> {
  require findings.size == echo_gates and survey.joined.size == echo_gates

  claim only_hides_air(findings, result)
  claim is_clear_only_under_glare(result, survey.tally)
  claim is_clear_only_in_light(result, survey.joined)

  // Only a layer in nearly full light can stop the laser, so no opaque cloud is under that one.
  ceiling = first_glare(survey.tally) else first_blocked(findings, survey) else echo_gates

  // The ceiling can cut a band, and then what's left has to have light by itself.
  hide_unlit(hide_from(findings, ceiling), survey)
}

fn first_glare(tally: Tally) -> Int? {
  for at in 0..echo_gates {
    if tally.through(:dark).is_clipped(background_gates + at) { return at }
  }

  none
}

// Returns the height from which a cloud that has arrived may have blocked the recent shots.
fn first_blocked(findings: [Finding], survey: Survey) -> Int? {
  spans = spans_of(findings, classify(survey.recent))
  ceilings = [first_new_cloud(findings, spans, survey), first_unreached(findings, spans, survey)]

  ceilings.filter_map(ceiling => ceiling).min()
}
