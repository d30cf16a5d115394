Period 1: shots 1 to 1,000
Shots: 1,000 fired, 981 accepted, 9 rejected as the filter moved, 10 lost to full buffers
  933 with no filter
  16 with the 1/6 filter
  16 with the 1/36 filter
  16 with the 1/216 filter
Fit: 1.699 analog codes per photon, from 103 heights with no filter

Base m   Top m  Base ft  Top ft  Finding
18,000  and up   59,060  and up  unseen, out of range
 4,800  18,000   15,750  59,060  clear
 4,200   4,800   13,780  15,750  faint layer, 1.8 times the air's echo
     0   4,200        0  13,780  clear

Period 2: shots 1,001 to 1,504
Shots: 504 fired, 499 accepted, 3 rejected as the filter moved, 2 lost to full buffers
  498 with no filter
  1 with the 1/216 filter
Stopped early: the detector was overwhelmed behind the darkest filter
Fit: 1.698 analog codes per photon, from 107 heights with no filter

Base m   Top m  Base ft  Top ft  Finding
 4,800  and up   15,750  and up  unseen, no usable echo
 4,200   4,800   13,780  15,750  faint layer, 1.8 times the air's echo, top not seen
    90   4,200      300  13,780  unseen, above cloud
    60      90      200     300  cloud, top not seen
     0      60        0     200  clear

Whole run
Shots: 1,504 fired, 1,480 accepted, 12 rejected as the filter moved, 12 lost to full buffers
  1,431 with no filter
  16 with the 1/6 filter
  16 with the 1/36 filter
  17 with the 1/216 filter
Stopped early: the detector was overwhelmed behind the darkest filter
Fit: 1.698 analog codes per photon, from 103 heights with no filter

Base m   Top m  Base ft  Top ft  Finding
 4,800  and up   15,750  and up  unseen, no usable echo
 4,200   4,800   13,780  15,750  faint layer, 1.8 times the air's echo, top not seen
    90   4,200      300  13,780  unseen, above cloud
    60      90      200     300  cloud, top not seen
     0      60        0     200  clear

Layers over time
Base m  Top m  Base ft  Top ft  First shot  Last shot  Finding
 4,200  4,800   13,780  15,750           1      1,504  faint layer, still there
    60     90      200     300       1,001      1,504  cloud, still there
