// Chooses the filter. It goes straight to the darkest when the detector is overwhelmed, since a
// clipped shot doesn't say how bright the cloud is, and comes back one filter at a time.
import ./hardware { Filter, Frame, analog_baseline, analog_full_scale }

// This many shots in a row must be dim enough for a lighter filter before it's chosen.
const patience = 16

// A lighter filter must leave a quarter of the scale spare, or noise would make the wheel hunt.
const comfortable_codes = Int(analog_full_scale - analog_baseline) * 3 / 4

pub type Action = carry_on | select(Filter) | stop

pub type Protection {
  pub readonly lightest: Filter,  // Filters come out as far as this one.
  pub readonly wanted: Filter,
  calm_shots: Int = 0,
}
  claim @wanted.attenuation >= @lightest.attenuation

// Nothing is known of the sky at first, so a run begins behind the darkest filter, unless the
// operator has chosen one.
pub fn Protection.new(chosen: Filter? = none) -> Protection {
  Protection { lightest: chosen else :open, wanted: chosen else :dark }
}

// The counter saturates first, so a clipped analog channel means that both are overwhelmed.
pub spec fn is_overwhelming(frame: Frame) -> Bool {
  any code in frame.analog { code >= analog_full_scale }
}

// Whether this shot would have stayed on the analog scale through another filter.
pub spec fn would_fit(frame: Frame, other: Filter) -> Bool {
  frame.filter is some(filter) and every code in frame.analog {
    (code - analog_baseline) * filter.attenuation
      < (analog_full_scale - analog_baseline) * other.attenuation
  }
}

pub fn Protection.decide(edit self, frame: Frame) -> Action {
  claim (result == :stop) == (is_overwhelming(frame) and frame.filter == :dark)
  claim (result == :select(:dark)) == (is_overwhelming(frame) and frame.filter != :dark)

  // A lighter filter is never chosen if this shot would have clipped through it.
  claim if result is :select(next) and next != :dark { would_fit(frame, next) }

  // No filter is lighter than the operator's, and only a shot that clips takes the wheel from it.
  claim @lightest == old @lightest
  claim if result is :select(next) { next.attenuation >= @lightest.attenuation }
  claim if old @wanted == @lightest and not is_overwhelming(frame) {
    result == :carry_on and @wanted == @lightest
  }

  peak = peak_code(frame)
  if peak >= analog_full_scale {
    self = Protection { lightest: @lightest, wanted: :dark }
    return if frame.filter == :dark { :stop } else { :select(:dark) }
  }

  // Shots from before the wheel arrived say nothing about the wanted filter.
  if frame.filter != @wanted { return :carry_on }
  if @wanted == @lightest { return :carry_on }
  lighter = next_lighter(@wanted) else return :carry_on
  peak_if_lighter = (Int(peak) - analog_baseline) * @wanted.attenuation / lighter.attenuation
  @calm_shots = if peak_if_lighter <= comfortable_codes { @calm_shots + 1 } else { 0 }
  if @calm_shots < patience { return :carry_on }
  self = Protection { lightest: @lightest, wanted: lighter }
  :select(lighter)
}

table next_lighter(filter: Filter) -> Filter? {
  :dark   => :medium
  :medium => :light
  :light  => :open
  :open   => none
}

simd fn peak_code(frame: Frame) -> u16 {
  claim every code in frame.analog { code <= result }
  claim result == 0 or any code in frame.analog { code == result }

  var peak = u16(0)
  for code in frame.analog { peak = max(peak, code) }
  peak
}
