// Finds where the recent shots may have had no light left, whatever the shape of the cloud.
//
// A cloud that's deep, drifting or dimly lit may have no one layer that's plainly new and opaque.
// But to take the light that the whole run found above it, it has to send back that much more in
// the recent shots. So their extra echo is added up from the ground.
import ./beam {
  allowed_errors, cloud_lidar_ratio, errors_in_light, has_light_under, loss_per_level,
  thin_layer_light,
}
import ./comparison { Pair, least_change, pairs_of }
import ./hardware { Gate }
import ./layers { Finding, faint_layer_gates }
import ./profile { is_all_measured }
import ./segments { Mean }
import ./spans { Span }
import ./survey { Survey }

// Returns the lowest clear height that the recent shots can't be shown to have lit, or the base of
// the layer that took their light.
pub fn first_unreached(findings: [Finding], spans: [Span], survey: Survey) -> Int? {
  lights = follow_light(spans, survey)
  for index, air in spans {
    if air.is_layer { continue }
    at = first_in_doubt(air, findings, lights, survey) else continue
    layer = spans.get(index - 1) else return at
    is_in_layer = at == air.start or has_faded(lights[air.start], lights[at])
    return if is_in_layer { layer.base(findings) } else { at }
  }

  none
}

// Returns the light that reaches each height. It's unknown from a span that some shot didn't
// measure, up to the next 300 m of air.
fn follow_light(spans: [Span], survey: Survey) -> List<RecentLight?> {
  var lights = List<RecentLight?>(), light: RecentLight? = RecentLight {}
  for span in spans {
    pairs = measured_pairs(span, survey) else {
      light = none
      lights.grow_to(span.end, none)
      continue
    }

    mean = Pair.mean_of(pairs)
    shows_the_light =
      not span.is_layer and pairs.size >= faint_layer_gates and mean.overall.at_least() > 0.0
    if shows_the_light and light is none { light = RecentLight.measured(mean) }
    for step, pair in pairs {
      lights.push(light)
      if edit light is some(known) { known.pass(survey.joined[span.start + step].gate, pair) }
    }

    if shows_the_light { light = light?.above(mean, survey.gain_error()) }
  }

  lights
}

// Returns the lowest clear height in this air where neither the light that's left nor the echoes
// from higher up rule out an opaque cloud below.
fn first_in_doubt(air: Span, findings: [Finding], lights: [RecentLight?], survey: Survey) -> Int? {
  levels = (try measured_pairs(air, survey)).map(pair => pair.overall)
  for at in air.start..air.end {
    if findings[at] is not :clear { continue }

    // A cloud's dim top can be in the span, but only below the air that it hides.
    air_above = Mean.of_all(levels.last_items(max(air.end - at, faint_layer_gates)))
    is_lit = lights[at] is some(light) and light.reaches(air_above, survey.gain_error())
    if not is_lit and not has_light_under(survey.recent[at..]) { return at }
  }

  none
}

// Returns none unless every shot measured the whole span.
fn measured_pairs(span: Span, survey: Survey) -> List<Pair>? {
  (overall, now) = (survey.joined[span.start..span.end], survey.recent[span.start..span.end])
  if is_all_measured(overall) and is_all_measured(now) { pairs_of(overall, now) } else { none }
}

// The recent shots' light is `share` of the whole run's, less `lost`.
type RecentLight { share: F64 = 1.0, lost: F64 = 0.0, variance: F64 = 0.0 }

fn RecentLight.measured(air: Pair) -> RecentLight {
  RecentLight { share: air.dimming(), variance: air.variance_between(air.recent.level()) }
}

// Takes any extra echo at this gate to be cloud. Noise counts both ways, so that it cancels.
fn RecentLight.pass(edit self, gate: Gate, pair: Pair) {
  (level, expected) = (pair.recent.level(), @level(pair.overall))
  loss = loss_per_level(gate, cloud_lidar_ratio)
  @lost += loss * (level - expected)
  @variance += loss.powi(2) * pair.variance_between(max(level, expected))
}

// Returns the recent level to expect where the whole run has this one, if nothing there is new.
fn RecentLight.level(self, overall: Mean) -> F64 { @share * overall.level() - @lost }

fn RecentLight.variance_with(self, gain_error: F64) -> F64 {
  @variance + (gain_error * @lost).powi(2)
}

// Whether more is left in this air than an opaque cloud leaves, or as much as the whole run had.
fn RecentLight.reaches(self, overall_air: Mean, gain_error: F64) -> Bool {
  (level, variance) = (@level(overall_air), @variance_with(gain_error))
  own_variance = @share.powi(2) * overall_air.variance_at(overall_air.level())
  level - allowed_errors * (variance + own_variance).sqrt() > thin_layer_light
    or level - allowed_errors * variance.sqrt() >= overall_air.level() - least_change
}

// Returns the light as a share alone, since the next layer dims the whole run's light too.
fn RecentLight.above(self, air: Pair, gain_error: F64) -> RecentLight {
  // New ash takes more light than its echo accounts for.
  error = air.recent.variance_at(air.recent.level()).sqrt()
  if air.recent.level() + errors_in_light * error < @level(air.overall) {
    return RecentLight.measured(air)
  }

  share_lost = @lost / air.overall.level()
  RecentLight {
    share: @share - share_lost,
    variance: @variance_with(gain_error)
      + share_lost.powi(2) * air.overall.variance_at(air.overall.level()),
  }
}

// Whether light was plainly lost between two heights, so that what's between them isn't just air.
fn has_faded(below: RecentLight?, above: RecentLight?) -> Bool {
  (some(before), some(after)) = (below, above) else return false
  after.lost - before.lost > errors_in_light * (after.variance - before.variance).sqrt()
}
