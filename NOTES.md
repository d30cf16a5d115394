# Notes

## Open questions
None.

## Rules that must always hold
1. Each accepted shot is added exactly once, and every other shot is counted as lost or rejected.
2. Shots taken through different filters are never summed together uncorrected.
3. Saturated heights are left out of the fit.
4. Air above an opaque cloud, which has an optical depth of 3 or more, is reported as unseen, and never as clear, unless the cloud had gaps. Gaps count for nothing if the sky was overcast with such cloud for all of the last 1,000 shots, even at changing heights.
5. Once a shot has overwhelmed the detector, no more are asked for until the darkest filter is on its way or the laser is stopped. That outranks `--filter`.
6. Layers are reported at their true heights, and an empty sky has none. Nor has clean air above a thin cloud, however long the run.
7. A long run takes no more memory than a short one.
8. Between faint layers of ash, 300 m or more of ash that's twice as bright as the air is never reported as clear, even above thin cloud, or if the plume came late and was there for all of the last 1,000 shots.
9. A layer that one filter's shots show isn't reported as clear because the others saw an empty sky, apart from under 300 m at its edges.
10. No air is clear above a layer that stopped the laser.
11. The rules that make air unseen never hide a layer, and never make air clear.
12. With `--every`, each shot counts in exactly one period, and asking for periods never changes the whole run's report.
13. A layer is never "no longer found" until all of its heights have been seen clear.
14. Every rule about a run's report holds for each period's, and many periods take no more memory than a few.
15. With `--filter`, no shot is taken through a lighter filter than the one that was asked for.

## Other rules
- If cloud overwhelms even the darkest filter, the laser is stopped, and the report is made from the shots so far.
- No layer is named "ash", since one wavelength can't tell it from thin ice cloud.
- Heights are above the instrument, in steps of 30 m. The report goes to 18 km, and the profile to 21 km.
- Without `--filter`, a run begins behind the darkest filter. A filter comes out after 16 shots in a row that would fit three quarters of the analog scale without it, so a clear sky is first seen unfiltered at about shot 58.
- With `--filter`, a run begins behind that filter, and only a shot that clips moves the wheel from it. The filters then come out in the usual way, as far as the chosen one. So a darker one stays in for as long as the sky would fill over three quarters of the scale through the next.
- `--filter` takes its four values only as they're written, so `06` and `+6` are refused.
- The wheel takes three shots to move, and those shots are rejected.
- A shot that clips is still accepted. Its clipped heights are taken from the darker filters, and are reported as cloud if none of those measured them.
- The counter is saturated at 30 counts in a gate, and the analog channel at code 4,095.
- The fit uses heights with at least 3 photons a shot, and needs 10,000 photons through one filter. Without a fit, no height is taken from the analog channel.
- Each filter's shots count in the profile for the light that they gathered, so it mostly shows the sky as the lightest filter saw it. If a filter saw another sky, by six standard errors and 5% over any 300 m, the report also has that filter's own layers and shadows, and `--profile` doesn't. Its layer only fills 300 m or more of clear air between two others if it has an echo there, of six standard errors.
- A layer has to stand out by six standard errors and by 5%. It's called cloud from a backscatter of 0.1 per km and steradian.
- The 30 m above a bright layer reads low by up to 1% of its counts, skylight included, since the counter can still be blind. That's allowed for in finding layers, and isn't corrected in the profile.
- If a layer's top doesn't show, it's reported as far up as it stands out most. If that leaves 300 m or more, those heights are unseen.
- So that rule 4 holds, clean air also reads as unseen above cloud from a depth of about 1.15 in all, and above faint layers from about 1.8. That falls to 0.7 where the layers' own echoes can't settle it, as when a cloud is too bright to measure or touches a faint layer.
- A layer that shows through an opaque cloud is reported.
- The last 1,000 shots include any that were lost or rejected. A layer is new if they differ from the whole run by six standard errors and 2%, in its echo or in the light above it. New ash is judged as new cloud is.
- A new cloud counts as thin if the last 1,000 shots show that it isn't opaque. So at night, earlier shots can leave the air clear above a low cloud of depth 1.5, though that air would be unseen in a steady sky.
- Where a thin new cloud could hide an opaque one, rule 4 wins. By day, a low cloud deeper than about 1.1 and its filter leave the last shots too little light to show an opaque cloud high up, and the air is unseen from that height. `daylight 1` with `cloud 300..360 depth 1.3 shots 9001..10000` is clear to 12,630 m.
- With any filter or none, air is unseen from where the last 1,000 shots can't show that they still had light, to three standard errors. That can lower the clear air of a long run behind a dark filter, even in a steady sky.
- Among the heights that a cloud drifted through, air is clear if some of the last 1,000 shots saw it so.
- Above a new layer that may be opaque, air is unseen from the layer's base. If the layer is too brief to have a row in the report, that cuts a clear band in two, and the lower part takes the first test for a shadow.
- In judging whether layers could be opaque, each is supposed to be cloud, which takes 18 units of light for each that it sends back. Where a faint layer and a cloud touch, both are supposed to be ash.
- A layer directly under any unseen band, including one in shadow, is marked "top not seen".
- In a run too short to fit the channels, the lowest heights often can't be measured. Above such a height, a band between layers is in shadow if it's 270 m deep or more.
- With `--filter`, a run with no fit has nothing clear above a height that some shot didn't measure, unless 300 m of air higher up returns over 25% of an empty sky's echo. That's for rule 4, and it can hide clean air beside a layer from a depth of about 0.5.
- Above the highest layer, only the joined profile is tested for a shadow, and not each filter's own. A band there that's unseen for any other reason is plain unseen.
- A gap that's in shadow because of cloud below or of a late plume is only marked so if it would otherwise be clear, and is at least 270 m deep.
- Ash has changed, for judging a gap, if the last 1,000 shots differ from the whole run over any 300 m at or below it, by five standard errors and 2% more than cloud explains.
- A late plume's gap needs a layer on each side that the whole run or the last 1,000 shots can tell from it.
- If the whole run misses the lowest or highest layer of a late plume, that layer is in shadow along with the gap.
- A layer between 18 and 21 km has no row in the report, but counts as a layer above a band that may be in shadow.
- A layer's strength is a low estimate of its peak, and is left out if that's under 1.05.
- A line of a sky ends at a carriage return, a line feed, or the two in that order. The other order ends two lines.
- Layers in a sky may overlap, and then they add up. An optical depth is at most 1,000.
- A run has from 1 to 4,294,967,295 shots, which is what the laser's counter holds.
- Periods are laid out over the shots that were asked for. So one in which the laser is stopped can have fewer than 1,000 shots, or run a few past its planned end, and it never joins the period before.
- A period is written once a later shot has been read, or the run is over. If it can't be written, the laser is stopped.
- A run of one period still prints that period, the whole run and the layers over time.
- A layer above 18 km has no row in the layers over time, since it has none in a period's table.
- A period's number has commas, as the report's other numbers do: `Period 1,000`.
