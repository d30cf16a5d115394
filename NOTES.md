# Notes

## Open questions
- **Is the air above a passing cloud unseen?** The spec doesn't say what happens when an opaque cloud covers only part of a run. For now the cloud is reported, and so is whatever the shots through the gaps showed above it.
- **What if cloud overwhelms even the darkest filter?** For now the laser is stopped, and the report is made from the shots so far.
- **Should the report say "ash"?** One wavelength can't tell ash from thin ice cloud, or very dense ash from water cloud. For now it says "faint layer" or "cloud", by brightness alone.

## Rules that must always hold
1. Each accepted shot is added exactly once, and every other shot is counted as lost or rejected.
2. Shots taken through different filters are never summed together uncorrected.
3. Saturated heights are left out of the fit.
4. Air above an opaque cloud is reported as unseen, and never as clear.
5. Once a shot has overwhelmed the detector, no more are asked for until the darkest filter is on its way or the laser is stopped.
6. Layers are reported at their true heights, and an empty sky has none.
7. A long run takes no more memory than a short one.
