// Finds a layer that's new in the recent shots, and that may be opaque.
//
// The recent shots are too few to be held to the tests in opacity.stet, which would hide air that
// a longer run of the same sky does show. So they only judge a layer that has changed.
import ./beam {
  Beam, allowed_errors, ash_lidar_ratio, cloud_lidar_ratio, errors_in_light, has_light_under,
  loss_per_level, thin_layer_light,
}
import ./comparison { Pair, pairs_of }
import ./layers { Finding, faint_layer_gates }
import ./levels { level_at }
import ./opacity { least_light }
import ./profile { Height, is_all_measured }
import ./segments { Mean, significance }
import ./spans { Span }
import ./survey { Survey }

// Returns the base of the lowest such layer, or the height from which a thinner one could hide it.
pub fn first_new_cloud(findings: [Finding], spans: [Span], survey: Survey) -> Int? {
  var ascent = Ascent { survey }
  for index, air in spans {
    if air.is_layer { continue }
    if spans.get(index - 1) is some(layer)
        and ascent.may_be_new(layer, air)
        and not ascent.is_thin(layer, air) {
      return layer.base(findings)
    }

    ascent.measure(air)
    if ascent.first_blind(air) is some(at) { return at }
  }

  none
}

// What's been learned from the air in the two profiles, on the way up.
type Ascent {
  survey: read Survey,
  // The recent shots' light.
  beam: Beam = Beam(),
  // That light over the whole run's.
  dimming: F64 = 1.0,
}

fn Ascent.compare(self, start: Int, end: Int) -> Pair? {
  pairs = pairs_of(@survey.joined[start..end], @survey.recent[start..end])
  if pairs.is_empty() { none } else { Pair.matched_mean_of(pairs) }
}

fn Ascent.has_changed(self, start: Int, end: Int) -> Bool {
  @compare(start, end) is some(mean) and mean.shows(:new_layer, @dimming)
}

fn Ascent.measure(edit self, air: Span) {
  mean = @compare(air.start, air.end) else return
  if mean.shows(:new_layer, @dimming) { @dimming = mean.dimming() }
  @beam.measure(mean.recent)
}

fn Ascent.may_be_new(self, layer: Span, air_above: Span) -> Bool {
  if @has_changed(air_above.start, air_above.end) { return true }
  window = min(faint_layer_gates, layer.end - layer.start)
  for start in layer.start..=layer.end - window {
    if @has_changed(start, start + window) { return true }
  }

  // A clipped height leaves out the shots that would differ, and a steady sky only clips through
  // a chosen filter. With a fit, nothing else keeps a height from being measured.
  is_measured = is_all_measured(@survey.joined[layer.start..layer.end])
  if @survey.fit is not none and not is_measured { return true }

  // Behind one new layer and its filter, the shots can be too dim to show that another is new.
  @dimming < 1.0
    and @light_past(layer.start, @end_of_tail(air_above), cloud_lidar_ratio) <= least_light
}

// Whether the layer would leave light even if it were ash, or light did come back from above it.
fn Ascent.is_thin(self, layer: Span, air_above: Span) -> Bool {
  top = @end_of_tail(air_above)
  @light_past(layer.start, top, ash_lidar_ratio) > thin_layer_light
    or has_light_under(@survey.recent[top..])
}

fn Ascent.light_past(self, start: Int, end: Int, lidar_ratio: F64) -> F64 {
  var past = copy @beam
  past.pass_through(@survey.recent[start..end], lidar_ratio)
  past.low_estimate(@survey.gain_error())
}

// A cloud's last photons are too few to be found as a layer. But they outshine any clean air, or if
// the cloud is deep, they fade. Returns how far up the span above it still does either, on average.
fn Ascent.end_of_tail(self, air: Span) -> Int {
  levels = @survey.recent[air.start..air.end].map(height => level_at(height))
  for gates in reverse 1..=levels.size {
    echo = Mean.of_all(levels[..gates].filter_map(point => point))
    rest = Mean.of_all(levels[gates..].filter_map(point => point))
    is_bright = echo.level() > @beam.light and echo.errors_from(@beam.light) > allowed_errors
    if is_bright or echo.errors_above(rest) > errors_in_light { return air.start + gates }
  }

  air.start
}

// Returns where a new layer below leaves too little light to show an opaque cloud in this air.
fn Ascent.first_blind(self, air: Span) -> Int? {
  if @dimming >= 1.0 { return none }
  light = @dimming * (try @compare(air.start, air.end)).overall.level()
  air.start
    + try @survey.recent[air.start..air.end].find_where(height => could_hide_cloud(height, light))
}

// Whether an opaque cloud's echo, spread over 300 m, could be lost in the noise at this height.
fn could_hide_cloud(height: Height, light: F64) -> Bool {
  point = level_at(height) else return false
  gates = F64(faint_layer_gates)
  level = light / loss_per_level(height.gate, cloud_lidar_ratio) / gates
  level < (significance + allowed_errors) * (point.variance_at(level) / gates).sqrt()
}
