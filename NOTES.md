# Notes

## Open questions
None.

## Rules that must always hold
1. Each accepted shot is added exactly once, and every other shot is counted as lost or rejected.
2. Shots taken through different filters are never summed together uncorrected.
3. Saturated heights are left out of the fit.
4. Air above an opaque cloud, which has an optical depth of 3 or more, is reported as unseen, and never as clear, unless the cloud had gaps. Gaps count for nothing if the sky was overcast with such cloud for all of the last 1,000 shots, even at changing heights.
5. Once a shot has overwhelmed the detector, no more are asked for until the darkest filter is on its way or the laser is stopped. That outranks `--filter`.
6. Layers are reported at their true heights, and an empty sky has none. Nor has clean air above a thin cloud, however long the run.
7. A long run takes no more memory than a short one, and many periods take no more than a few.
8. Between faint layers of ash, 300 m or more of ash that's twice as bright as the air is never reported as clear, even above thin cloud, or if the plume came late and was there for all of the last 1,000 shots.
9. A layer that one filter's shots show isn't reported as clear because the others saw an empty sky, apart from under 300 m at its edges.
10. No air is clear above a layer that stopped the laser.
11. The rules that make air unseen never hide a layer, and never make air clear.
12. With `--every`, each shot counts in exactly one period, and asking for periods never changes the whole run's report.
13. A layer is never "no longer found" until all of its heights have been seen clear.
14. Every rule about a run's report holds for each period's.
15. With `--filter`, no shot is taken through a lighter filter than the one that was asked for.

## Other rules
### Skies and options
- A line of a sky ends at a carriage return, a line feed, or the two in that order. The other order ends two lines.
- Layers in a sky may overlap, and then they add up. An optical depth is at most 1,000, and daylight can only be given once.
- `--filter` takes its four values only as they're written, so `06` and `+6` are refused.

### Filters and the fit
- A filter comes out after 16 shots in a row that would fit three quarters of the analog scale without it, and with `--filter` that stops at the chosen one. The wheel takes three shots to move, and those shots are rejected.
- The counter is saturated at 30 counts in a gate, and the analog channel clips at code 4,095.
- A shot that clips is still accepted. Its clipped heights are taken from the darker filters, and are reported as cloud if none of those measured them. But with no fit, a saturated height is unseen if clean air could have saturated it too, so a run as short as four shots can miss a low cloud.
- The fit uses heights with at least 3 photons a shot, and needs 10,000 photons through one filter. Without a fit, no height is taken from the analog channel.
- Each filter's shots count in the profile for the light that they gathered, so it mostly shows the sky as the lightest filter saw it.

### Layers
- The report goes to 18 km, and the profile to 21 km. A layer between the two has no row in any table, but counts as a layer above a band that may be in shadow.
- A layer has to stand out by six standard errors and by 5%. It's called cloud from a backscatter of 0.1 per km and steradian.
- A layer's strength is a low estimate of its peak, and is left out if that's under 1.05.
- If a layer's top doesn't show, it's reported as far up as it stands out most. If that leaves 300 m or more, those heights are unseen.
- A layer above an opaque cloud is reported if it shows through, or if earlier shots found it.
- The 30 m above a bright layer reads low by up to 1% of its counts, skylight included, since the counter can still be blind. That's allowed for in finding layers, and isn't corrected in the profile.
- If a filter saw another sky than the profile's, by six standard errors and 5% over any 300 m, the report also has that filter's own layers and the shadows between them, but none above the highest, and `--profile` has neither. Its layer only fills 300 m or more of clear air between two others if it has an echo there, of six standard errors.

### Air that's unseen
- So that rule 4 holds, clean air also reads as unseen above cloud from a depth of about 1.15 in all, and above faint layers from about 1.8. That falls to 0.7 where the layers' own echoes can't settle it, as when a cloud is too bright to measure or touches a faint layer.
- A band needs over 25% of an empty sky's echo if the layers below were too bright to measure, or could have taken all but 2.5% of the light. In judging that, each is supposed to be cloud, which takes 18 units of light for each that it sends back. Where a faint layer and a cloud touch, both are supposed to be ash.
- With `--filter`, a run with no fit has nothing clear above a height that some shot didn't measure, unless 300 m of air higher up returns over 25% of an empty sky's echo. That's for rule 4, and it can hide clean air beside a layer from a depth of about 0.5.
- The last 1,000 shots include any that were lost or rejected. A layer, whether cloud or ash, is new if they differ from the whole run by six standard errors and 2%, in its echo or in the light above it. Air is unseen from a new layer's base, unless those shots show that it isn't opaque. So at night, earlier shots can leave the air clear above a new low cloud of depth 1.5, though that air would be unseen in a steady sky.
- Air is unseen from where the last 1,000 shots can't show that they still had light, to three standard errors, or where a new layer leaves them too little to show an opaque cloud. The first can happen in a steady sky, in a long run behind a dark filter. The second happens by day above a low cloud deeper than about 1.1: `daylight 1` with `cloud 300..360 depth 1.3 shots 9001..10000` is clear to 12,630 m.

### Shadows
- A band can be in shadow if it has a layer below, and either has another above or ends in unseen air under 18 km. Each faint layer below is supposed to be ash, which takes 50 units of light for each that it sends back. The whole band is in shadow if its mean echo is 1.5 times or more what clean air would then return, or if such ash would have left no light.
- A band between layers is also in shadow if any 300 m of it could be twice as bright as the air, allowing for thin ash further down and for errors of measurement. Above a height that wasn't measured, as the lowest often aren't in a run with no fit, that's any such band that's 270 m deep or more.
- Cloud is taken to dim nothing, except that a gap between a faint layer and a higher layer allows for the light that any cloud below has taken.
- A plume's gap is also judged by the last 1,000 shots if they differ from the whole run over any 300 m at or below it, by five standard errors and 2% more than cloud explains. The gap needs a layer on each side that the whole run or those shots can tell from it. If the whole run misses the lowest or highest layer, that layer is in shadow along with the gap.
- Cloud below or a late plume only puts a gap in shadow if it's at least 270 m deep. There, and above the highest layer, air that's unseen for any other reason stays plain unseen.
- If a new layer that may be opaque is too brief to have a row, it cuts a clear band in two, and the lower part is judged as a band that ends in unseen air.

### Periods
- Periods are laid out over the shots that were asked for. So one in which the laser is stopped can have fewer than 1,000 shots, or run a few past its planned end, and it never joins the period before.
- A period is written once a later shot has been read, or the run is over. If it can't be written, the laser is stopped.
- A run of one period prints that period, the whole run and the layers over time.
- A period's number has commas, as in `Period 1,000`.
