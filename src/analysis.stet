// Turns a survey into the report's findings, by applying each rule in turn.
import ./ceiling
import ./hardware { Filter }
import ./layers { Finding }
import ./opacity
import ./passing
import ./plumes
import ./shadows
import ./survey { Survey }

// Returns a finding for each height. `chosen` is the filter that the operator asked for.
pub fn findings_of(survey: Survey, chosen: Filter?) -> List<Finding> {
  // A layer is reported if the whole run shows it, or one filter's shots do. The layers come first,
  // because every later step is judged by them, and can only take away clear air.
  var findings = passing.add_layers(layers.classify(survey.joined), survey)

  // Thin ash between layers isn't clear. This comes before the tests for light, which would take
  // that ash's echo for clean air's, and so for more light than there is.
  findings = shadows.shade_between_layers(findings, survey)

  // Air above an opaque cloud is unseen. These judge that by the mean of the whole run.
  findings = opacity.hide_doubtful(findings, survey)
  if may_leave_cloud_unmeasured(survey, chosen) {
    findings = opacity.hide_unproven(findings, survey)
  }

  findings = opacity.hide_unlit(findings, survey)

  // So is air above a cloud that the run ended under. This can cut a band in two, so it comes once
  // each band has been tested for light as a whole.
  findings = ceiling.hide_blocked(findings, survey)

  // Nor is thin ash clear in a plume that's late or above cloud. This comes after the tests for
  // light, so that air that's unseen anyway stays plain unseen.
  findings = plumes.shade_if_late_or_above_cloud(findings, survey)

  // Nor on top of the highest layer. This comes last, as it needs to know where the clear air ends.
  reported = shadows.shade_above_layers(findings, survey)
  proof opacity.whole_bands_keep_light(findings, reported, survey.joined)
  reported
}

// With no fit, only the counter is used, and cloud saturates it through a light filter. A run with
// no chosen filter begins behind the darkest, so it does get a look at such a cloud.
fn may_leave_cloud_unmeasured(survey: Survey, chosen: Filter?) -> Bool {
  chosen is not none and survey.fit is none
}
