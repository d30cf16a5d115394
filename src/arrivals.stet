// Keeps the air above a cloud that has arrived from being called clear for what earlier shots saw.
//
// The recent shots are too few to be held to the tests in opacity.stet, which would hide air that
// a longer run of the same sky does show. So they only judge a layer that has changed, and
// overcast.stet looks for changes that they could be too dim or too scattered to show.
import ./bands { Band, group }
import ./beam { Beam, allowed_errors, ash_lidar_ratio, cloud_lidar_ratio, loss_per_level }
import ./comparison { Pair, pairs_of }
import ./fit { Fit }
import ./hardware { background_gates, echo_gates }
import ./layers { Finding, classify, faint_layer_gates, level_at }
import ./opacity { hide_from, hide_unlit, is_clear_only_in_light, least_light, only_hides_air }
import ./overcast { errors_in_light, first_unreached, has_light_under, thin_layer_light }
import ./passing { without_fringes }
import ./profile { Height }
import ./segments { Mean, significance }
import ./tally { Tally }

// Nothing is clear at or above a height that overwhelmed the darkest filter, which stops the laser.
pub spec fn is_clear_only_under_glare(findings: [Finding], tally: Tally) -> Bool {
  every glare in 0..echo_gates {
    if tally.through(:dark).peak_analog[background_gates + glare] >= 4095 {
      every at in glare..findings.size { findings[at] is not :clear }
    }
  }
}

// Returns the findings with nothing clear above a layer that blocked the beam as the run ended.
pub fn hide_blocked(
  findings: [Finding],
  joined: [Height],
  tally: Tally,
  fit: Fit?,
) -> List<Finding> {
  require findings.size == echo_gates and joined.size == echo_gates

  claim only_hides_air(findings, result)
  claim is_clear_only_under_glare(result, tally)
  claim is_clear_only_in_light(result, joined)

  // Only a layer in nearly full light can stop the laser, so no opaque cloud is under that one.
  ceiling = first_glare(tally)
    else first_blocked(findings, joined, profile.recent(tally, fit?.gain), fit)
    else echo_gates

  // The ceiling can cut a band, and then what's left has to have light by itself.
  hide_unlit(hide_from(findings, ceiling), joined)
}

fn first_glare(tally: Tally) -> Int? {
  for at in 0..echo_gates {
    if tally.through(:dark).is_clipped(background_gates + at) { return at }
  }

  none
}

// Returns the height from which a cloud that has arrived may have blocked the recent shots.
fn first_blocked(findings: [Finding], joined: [Height], recent: [Height], fit: Fit?) -> Int? {
  bands = layers_in_either(findings, classify(recent))
  var ascent = Ascent { joined, recent, gain_error: fit?.gain_error() }
  ceilings = [
    ascent.first_new_cloud(findings, bands),
    first_unreached(findings, bands, joined, recent, ascent.gain_error else 0.0),
  ]

  ceilings.filter_map(ceiling => ceiling).min()
}

// Returns bands that are cloud where either search found a layer, and are clear elsewhere.
fn layers_in_either(overall: [Finding], recent: [Finding]) -> List<Band> {
  var either = List.filled_by(overall.size, at => {
    if overall[at].is_layer() or recent[at].is_layer() { Finding.cloud } else { :clear }
  })

  // Noise can break a piece off the dim top of a cloud, which only the recent shots show.
  bands = group(either)
  for index in 2..bands.size {
    (gap, piece) = (bands[index - 1], bands[index])
    is_narrow = gap.kind == :clear and gap.end - gap.start < faint_layer_gates
    if is_narrow and not overall[piece.start..piece.end].any(finding => finding.is_layer()) {
      for at in gap.start..gap.end { either[at] = :cloud }
    }
  }

  group(either)
}

// The two profiles, and what's been learned from the air in them on the way up.
type Ascent {
  joined: [Height],
  recent: [Height],
  gain_error: F64?,  // This is none if there's no fit.
  // The recent shots' light.
  beam: Beam = Beam(),
  // That light over the whole run's.
  dimming: F64 = 1.0,
}

fn Ascent.first_new_cloud(edit self, findings: [Finding], bands: [Band]) -> Int? {
  for index, air in bands {
    if air.kind != :clear { continue }
    if bands.get(index - 1) is some(layer)
        and @may_be_new(layer, air)
        and not @is_thin(layer, air) {
      return without_fringes(layer, findings).0
    }

    @measure(air)
    if @first_blind(air) is some(at) { return at }
  }

  none
}

fn Ascent.compare(self, start: Int, end: Int) -> Pair? {
  pairs = pairs_of(@joined[start..end], @recent[start..end])
  if pairs.is_empty() { none } else { Pair.matched_mean_of(pairs) }
}

fn Ascent.has_changed(self, start: Int, end: Int) -> Bool {
  @compare(start, end) is some(mean) and mean.shows(:new_layer, @dimming)
}

fn Ascent.measure(edit self, air: Band) {
  mean = @compare(air.start, air.end) else return
  if mean.shows(:new_layer, @dimming) { @dimming = mean.dimming() }
  @beam.measure(mean.recent)
}

fn Ascent.may_be_new(self, layer: Band, air_above: Band) -> Bool {
  if @has_changed(air_above.start, air_above.end) { return true }
  window = min(faint_layer_gates, layer.end - layer.start)
  for start in layer.start..=layer.end - window {
    if @has_changed(start, start + window) { return true }
  }

  // A clipped height leaves out the shots that would differ, and a steady sky only clips through
  // a chosen filter. With a fit, nothing else keeps a height from being measured.
  is_measured = @joined[layer.start..layer.end].all(height => height.reading is :measured(_))
  if @gain_error is not none and not is_measured { return true }

  // Behind one new layer and its filter, the shots can be too dim to show that another is new.
  @dimming < 1.0
    and @light_past(layer.start, @end_of_tail(air_above), cloud_lidar_ratio) <= least_light
}

// Whether the layer would leave light even if it were ash, or light did come back from above it.
fn Ascent.is_thin(self, layer: Band, air_above: Band) -> Bool {
  top = @end_of_tail(air_above)
  @light_past(layer.start, top, ash_lidar_ratio) > thin_layer_light
    or has_light_under(@recent[top..])
}

fn Ascent.light_past(self, start: Int, end: Int, lidar_ratio: F64) -> F64 {
  var past = copy @beam
  past.pass_through(@recent[start..end], lidar_ratio)
  past.least_light(@gain_error else 0.0)
}

// A cloud's last photons are too few to be found as a layer. But they outshine any clean air, or if
// the cloud is deep, they fade. Returns how far up the band above it still does either, on average.
fn Ascent.end_of_tail(self, air: Band) -> Int {
  levels = @recent[air.start..air.end].map(height => level_at(height))
  for gates in reverse 1..=levels.size {
    echo = Mean.of_all(levels[..gates].filter_map(point => point))
    rest = Mean.of_all(levels[gates..].filter_map(point => point))
    is_bright = echo.level() > @beam.light and echo.errors_from(@beam.light) > allowed_errors
    if is_bright or echo.errors_above(rest) > errors_in_light { return air.start + gates }
  }

  air.start
}

// Returns where a new layer below leaves too little light to show an opaque cloud in this air.
fn Ascent.first_blind(self, air: Band) -> Int? {
  if @dimming >= 1.0 { return none }
  light = @dimming * (try @compare(air.start, air.end)).overall.level()
  air.start + try @recent[air.start..air.end].find_where(height => could_hide_cloud(height, light))
}

// Whether an opaque cloud's echo, spread over 300 m, could be lost in the noise at this height.
fn could_hide_cloud(height: Height, light: F64) -> Bool {
  point = level_at(height) else return false
  gates = F64(faint_layer_gates)
  level = light / loss_per_level(height.gate, cloud_lidar_ratio) / gates
  level < (significance + allowed_errors) * (point.variance_at(level) / gates).sqrt()
}
