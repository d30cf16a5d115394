# Reviews
Bugs 1, 2, 4, 5 and 6 below have since been mended, and so has the first known gap. Bugs 3 and 7 are open.

## 2027-01-09, at 79bd1cd, after `--filter`
I held about 35,000 random skies against their reports, steady and changing, from 1 to 100,000 shots, with each filter and with none chosen. That includes 17 of the scripts' own rules, run through each filter. I also tried 600 skies that change where periods meet, runs of up to a million shots, bad options, extreme numbers in a sky, a sky that changes with every shot, and a full disk. The counts always added up, `--every` never changed the whole run's report, no shot went through a lighter filter than the chosen one, and nothing panicked or was slow.

### Bugs, worst first
**1. Air is clear above a deep opaque cloud that was there for all of the last 1,000 shots.**

    echo 'cloud 2700..6100 depth 3 shots 9001..10000' | tmp/main --filter 216

- Right answer: nothing is clear above the cloud, by SPEC.md, rule 4 of NOTES.md, and README.md's "Choosing the filter". The same sky without `--filter` is unseen from 5,490 m.
- It printed a faint layer from 2,700 to 4,650 m, and **clear from 4,650 to 9,870 m**, with exit code 0. With `--every 1000`, the last period has nothing clear above 2,700 m, and the whole run under it still has that clear band.
- It depends on the noise: this sky does it with 2 of seeds 1 to 20. So did 157 of 1,500 random skies with one such cloud, 1 to 5 km thick and of depth 3 to 5, through the 1/216 or 1/36 filter. `daylight 1` with `cloud 2000..7000 depth 3 shots 9001..10000` and `--filter 36` is clear from 5,070 to 9,540 m.
- It's rarer without `--filter`, but happens: `daylight 1` with `cloud 10000..17000 depth 3 shots 39001..40000` and `--shots 40000` is clear from 12,960 to 18,000 m. None of these skies has the second, lower cloud that the gaps in README.md and NOTES.md need.

**2. A long run by day reports a faint layer, kilometers deep, in clean air above a thin cloud.**

    printf 'daylight 1\ncloud 4500..4800 depth 0.6\n' | tmp/main --shots 100000

- Right answer: the cloud, and no other layer, since the sky has none (rule 6). With 10,000 shots, the air is clear from 4,800 to 11,550 m.
- It printed 30 m of clear air on the cloud, then **"faint layer, top not seen" from 4,830 to 7,680 m**, and unseen air above. An adviser would take that for ash.
- It does so with 6 of seeds 1 to 12, and with `--filter 1` too. `cloud 6000..6030 depth 0.6` by day gives a false layer from 6,060 to 10,110 m. I saw none at night, or in runs of 30,000 shots or fewer.
- With `--shots 600000 --every 100000`, periods 1, 4 and 5 find it, and the layers over time list a faint layer from 4,830 to 8,550 m that's "no longer found".

**3. Minor: a cloud that clips the detector isn't reported in a very short run.**

    echo 'cloud 900..1200 depth 9' | tmp/main --filter 1 --shots 4

- Right answer: cloud from 900 m. NOTES.md says that clipped heights "are reported as cloud if none of" the darker filters measured them.
- It printed one row, "unseen, no usable echo", from the ground up. `--shots 5` finds the cloud. Nothing is wrongly clear.

### Known gaps that could hurt a user, for the owner to decide
README.md or NOTES.md names each of these, and each still happens.
- **Clear air above an opaque cloud, without `--filter`.** The example in NOTES.md's second question is clear from 7,410 to 10,980 m. That breaks SPEC.md, and was left only because the ticket forbade changing such answers. Mending bugs 1 and 2 will change some of them too.
- **A cloud that misses one of the last 1,000 shots.** `cloud 600..900 depth 9 shots 9002..10000` reads as cloud from 600 to 690 m, under air that's clear to 18 km. Nothing says that the sky was overcast for the last 999 shots.
- **Ash above dense ash is called clear.** `ash 1000..1100 depth 1`, `ash 1100..4000 depth 0.2` and `ash 4000..4500 depth 0.3` make one unbroken plume. It's clear from 2,670 to 3,990 m, where it's over twice as bright as the air, and from 1,110 m with `--shots 1000`.
- **Ash that has just arrived is called clear.** `ash 4200..4800 depth 0.02 shots 9501..10000` is clear to 18 km.
- **Ash that never left is "no longer found".** `daylight 1` with `ash 9000..9600 depth 0.002` and `--every 1000` says so, just under a whole-run report that finds the layer.
- **A longer run sees less.** `ash 100..600 depth 1` with `--shots 1000000` has no fit, calls the ash cloud, and has no clear air.

## 2027-01-09, at 7d77a56, where the review above didn't look
I held about 13,500 random skies against their reports: plumes under cloud or arriving late, smooth, deep and moving ash, cloud that's broken, brief, drifting or inside ash, and fog that stops the laser. For 3,500 steady ones I also checked each layer's strength and the CSV against echoes worked out separately, and for 1,200 changing ones I rebuilt the layers over time from the periods' tables. Those were right. So were runs of 4 million shots, skies in odd encodings or reached through links, pipes and folders, closed input and output, and the program piped into itself. No sky had a wholly false layer, and nothing panicked. The program hasn't changed, so the three bugs above are still open, and the numbers go on from them.

### Bugs, worst first
Bugs 4 and 5 use this unbroken plume, whose middle is 3.5 to 3.9 times as bright as the air. By itself, it has nothing clear from 3,000 to 6,000 m, with any of seeds 1 to 20.

    printf 'ash 3000..3900 depth 0.8\nash 3900..5100 depth 0.14\nash 5100..6000 depth 0.3\n' > tmp/plume.sky

**4. A thin cloud far below a plume opens a clear slot in the ash.**

    (echo 'cloud 1500..1600 depth 0.6'; cat tmp/plume.sky) | tmp/main

- Right answer: 3,900 to 5,100 m is a faint layer or unseen. Rule 8 of NOTES.md says that such ash between faint layers is never clear.
- It printed **clear from 3,900 to 5,100 m**, between two faint layers, with exit code 0. An adviser would take that for 4,000 ft of clean air.
- It does so with all of seeds 1 to 20. With a cloud of depth 0.3, it's clear from 4,620 to 5,100 m. About 1 in 15 random plumes over a steady thin cloud had such a slot, and 1 in 45 over a passing one.
- README.md says that cloud is "taken to dim nothing", but the only gap that it names for this is dense ash that's called cloud. Here the cloud is real, and both layers of ash are called faint.

**5. A plume that arrives halfway through the run has the same clear slot, with no cloud at all.**

    sed 's/$/ shots 5001..10000/' tmp/plume.sky | tmp/main

- Right answer: as in bug 4. The ash is there for the last 5,000 shots, and is over 2.2 times as bright as the air even when it's averaged over the whole run. So this isn't README.md's gap about a brief layer.
- It printed **clear from 3,900 to 5,100 m**, between two faint layers, and does so with all of seeds 1 to 20. With `--every 5000`, period 2 has nothing clear there, and the whole run under it still has the slot.
- About 1 in 30 random plumes that arrived in the first half of the run had such a slot.

**6. Air is clear above an opaque cloud whose base drifts during the last 1,000 shots.**

    for i in 0 1 2 3 4 5 6 7 8 9; do
      echo "cloud $((3000-90*i))..$((3100-90*i)) depth 5 shots $((9001+100*i))..$((9100+100*i))"
    done | tmp/main

- Right answer: nothing is clear above 3,100 m, by SPEC.md and rule 4. Every one of the last 1,000 shots met cloud of depth 5 below that height. The same cloud held still, at its first height or its last, has nothing clear above it.
- It printed **clear from 3,060 to 4,230 m**, and five thin clear bands in the heights that the cloud came down through. There's clear air above it with 19 of seeds 1 to 20.
- README.md lets a cloud that "comes or goes" in those shots read either way. This one takes ten lines to write, but the sky is overcast throughout.
- It's rare: 4 of 1,900 random drifting clouds did it, rising or falling, and each moved in ten steps.

**7. Minor: a long sky that changes with every shot takes minutes.**

    seq 200000 | awk '{print "ash " 3000+$1%7 ".." 3600+$1%5 " depth 0.02 shots " $1 ".." $1}' | tmp/main --shots 200000

- Right answer: a time in proportion to the shots, since each has just one layer. 10,000 such lines and shots take 0.9 s, and 200,000 shots of a steady layer take 5 s.
- It took 138 s, with the right report. 50,000 took 11 s, and 100,000 took 37 s. Only a sky that's written by a program would be this long.

### More known gaps that could hurt a user, for the owner to decide
README.md names both of these.
- **Two shots of cloud turn steady ash into cloud.** With `ash 2400..3600 depth 0.08` and `cloud 3000..3100 depth 3 shots 5001..5002`, all of 2,970 to 3,600 m is cloud, so the ash seems to end 630 m too low.
- **Very deep ash gets a false top.** `ash 0..22000 depth 2` with `--seed 3` is a faint layer to 16,860 m, under air that's clear to 18 km and is really over ten times as bright as clean air. 12 of seeds 1 to 20 have such a band.
