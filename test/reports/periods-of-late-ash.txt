Period 1: shots 1 to 20,000
Shots: 20,000 fired, 19,773 accepted, 9 rejected as the filter moved, 218 lost to full buffers
  19,725 with no filter
  16 with the 1/6 filter
  16 with the 1/36 filter
  16 with the 1/216 filter
Fit: 1.699 analog codes per photon, from 101 heights with no filter

Base m   Top m  Base ft  Top ft  Finding
18,000  and up   59,060  and up  unseen, out of range
     0  18,000        0  59,060  clear

Period 2: shots 20,001 to 40,000
Shots: 20,000 fired, 19,688 accepted, 0 rejected as the filter moved, 312 lost to full buffers
  19,688 with no filter
Fit: 1.699 analog codes per photon, from 101 heights with no filter

Base m   Top m  Base ft  Top ft  Finding
18,000  and up   59,060  and up  unseen, out of range
     0  18,000        0  59,060  clear

Period 3: shots 40,001 to 60,000
Shots: 20,000 fired, 19,708 accepted, 0 rejected as the filter moved, 292 lost to full buffers
  19,708 with no filter
Fit: 1.699 analog codes per photon, from 101 heights with no filter

Base m   Top m  Base ft  Top ft  Finding
18,000  and up   59,060  and up  unseen, out of range
 4,800  18,000   15,750  59,060  clear
 4,200   4,800   13,780  15,750  faint layer, 1.1 times the air's echo
     0   4,200        0  13,780  clear

Whole run
Shots: 60,000 fired, 59,169 accepted, 9 rejected as the filter moved, 822 lost to full buffers
  59,121 with no filter
  16 with the 1/6 filter
  16 with the 1/36 filter
  16 with the 1/216 filter
Fit: 1.699 analog codes per photon, from 99 heights with no filter

Base m   Top m  Base ft  Top ft  Finding
18,000  and up   59,060  and up  unseen, out of range
     0  18,000        0  59,060  clear

Layers over time
Base m  Top m  Base ft  Top ft  First shot  Last shot  Finding
 4,200  4,800   13,780  15,750      40,001     60,000  faint layer, still there
