// Writes the results as text.
import ./air
import ./hardware { base_of }
import ./profile { Height }

pub fn profile_csv(heights: [Height]) -> Text {
  var csv = "base_m,source,photons,standard_error,ratio_to_clear_air\n"
  for height in heights {
    csv.add("{base_of(height.gate)},")
    if height.reading.echo() is some(echo) {
      source = if echo.uses_analog { "analog" } else { "counter" }
      ratio = echo.photons / air.clear_echo(height.gate)
      csv.add("{source},{echo.photons.to_fixed(6)},{echo.standard_error().to_fixed(6)},")
      csv.add("{ratio.to_fixed(3)}\n")
    } else {
      csv.add("saturated,,,\n")
    }
  }

  csv
}
