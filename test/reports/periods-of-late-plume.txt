Period 1: shots 1 to 2,000
Shots: 2,000 fired, 1,971 accepted, 9 rejected as the filter moved, 20 lost to full buffers
  1,923 with no filter
  16 with the 1/6 filter
  16 with the 1/36 filter
  16 with the 1/216 filter
Fit: 1.699 analog codes per photon, from 105 heights with no filter

Base m   Top m  Base ft  Top ft  Finding
18,000  and up   59,060  and up  unseen, out of range
     0  18,000        0  59,060  clear

Period 2: shots 2,001 to 4,000
Shots: 2,000 fired, 1,969 accepted, 0 rejected as the filter moved, 31 lost to full buffers
  1,969 with no filter
Fit: 1.698 analog codes per photon, from 72 heights with no filter

Base m   Top m  Base ft  Top ft  Finding
18,000  and up   59,060  and up  unseen, out of range
 6,000  18,000   19,690  59,060  clear
 5,100   6,000   16,730  19,690  faint layer, 1.4 times the air's echo
 3,900   5,100   12,800  16,730  unseen, in a layer's shadow
 3,000   3,900    9,840  12,800  faint layer, 9.4 times the air's echo, top not seen
     0   3,000        0   9,840  clear

Whole run
Shots: 4,000 fired, 3,940 accepted, 9 rejected as the filter moved, 51 lost to full buffers
  3,892 with no filter
  16 with the 1/6 filter
  16 with the 1/36 filter
  16 with the 1/216 filter
Fit: 1.698 analog codes per photon, from 73 heights with no filter

Base m   Top m  Base ft  Top ft  Finding
18,000  and up   59,060  and up  unseen, out of range
 6,000  18,000   19,690  59,060  clear
 5,100   6,000   16,730  19,690  faint layer, 1.2 times the air's echo
 3,900   5,100   12,800  16,730  unseen, in a layer's shadow
 3,000   3,900    9,840  12,800  faint layer, 5.3 times the air's echo, top not seen
     0   3,000        0   9,840  clear

Layers over time
Base m  Top m  Base ft  Top ft  First shot  Last shot  Finding
 5,100  6,000   16,730  19,690       2,001      4,000  faint layer, still there
 3,000  3,900    9,840  12,800       2,001      4,000  faint layer, still there
