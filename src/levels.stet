// Turns echoes into levels, which are multiples of an empty sky's echo.
//
// In clear air the level is the fraction of the light that gets there and back. So it's 1 at the
// ground, it never rises, and it only falls across a layer.
import ./air
import ./hardware { Gate, background_gates }
import ./profile { Echo, Height }
import ./segments { Mean }

pub fn level_of(gate: Gate, echo: Echo) -> Mean {
  clear = air.clear_echo(gate)
  noise = echo.noise / clear.powi(2)

  // The same estimate of the skylight was taken off every gate, so its error doesn't average away.
  skylight_error = (noise / F64(background_gates)).sqrt()
  shot_noise = 1.0 / (clear * echo.exposure)
  Mean.of_point(echo.photons / clear, shot_noise, noise, skylight_error, echo.shortfall / clear)
}

pub fn level_at(height: Height) -> Mean? { level_of(height.gate, try height.reading.echo()) }

// Leaves out any height that has no echo.
pub fn levels_in(stretch: [Height]) -> List<Mean> { stretch.filter_map(height => level_at(height)) }

pub fn mean_level(stretch: [Height]) -> Mean { Mean.of_all(levels_in(stretch)) }
