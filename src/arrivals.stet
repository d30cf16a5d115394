// Keeps the air above a layer that has arrived from being called clear, for what earlier shots saw.
import ./hardware { background_gates, echo_gates }
import ./layers { Finding }
import ./opacity { hide_from, hide_unlit, is_clear_only_in_light, only_hides_air }
import ./profile { Height }
import ./tally { Tally }

// Nothing is clear at or above a height that overwhelmed the darkest filter, which stops the laser.
pub spec fn is_clear_only_under_glare(findings: [Finding], tally: Tally) -> Bool {
  every glare in 0..echo_gates {
    if tally.through(:dark).peak_analog[background_gates + glare] >= 4095 {
      every at in glare..findings.size { findings[at] is not :clear }
    }
  }
}

// Returns the findings with nothing clear above a layer that blocked the beam as the run ended.
pub fn hide_blocked(findings: [Finding], joined: [Height], tally: Tally) -> List<Finding> {
  require findings.size == echo_gates and joined.size == echo_gates

  claim only_hides_air(findings, result)
  claim is_clear_only_under_glare(result, tally)
  claim is_clear_only_in_light(result, joined)

  // The ceiling can cut a band, and then what's left has to have light by itself.
  hide_unlit(hide_from(findings, first_glare(tally) else echo_gates), joined)
}

fn first_glare(tally: Tally) -> Int? {
  for at in 0..echo_gates {
    if tally.through(:dark).is_clipped(background_gates + at) { return at }
  }

  none
}
