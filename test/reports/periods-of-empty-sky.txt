Period 1: shots 1 to 1,000
Shots: 1,000 fired, 635 accepted, 8 rejected as the filter moved, 357 lost to full buffers
  586 with no filter
  16 with the 1/6 filter
  16 with the 1/36 filter
  17 with the 1/216 filter
Fit: 1.696 analog codes per photon, from 102 heights with no filter

Base m   Top m  Base ft  Top ft  Finding
10,770  and up   35,330  and up  unseen, no usable echo
     0  10,770        0  35,330  clear

Period 2: shots 1,001 to 2,999
Shots: 1,999 fired, 1,225 accepted, 0 rejected as the filter moved, 774 lost to full buffers
  1,225 with no filter
Fit: 1.700 analog codes per photon, from 103 heights with no filter

Base m   Top m  Base ft  Top ft  Finding
12,000  and up   39,370  and up  unseen, no usable echo
     0  12,000        0  39,370  clear

Whole run
Shots: 2,999 fired, 1,860 accepted, 8 rejected as the filter moved, 1,131 lost to full buffers
  1,811 with no filter
  16 with the 1/6 filter
  16 with the 1/36 filter
  17 with the 1/216 filter
Fit: 1.698 analog codes per photon, from 104 heights with no filter

Base m   Top m  Base ft  Top ft  Finding
12,720  and up   41,730  and up  unseen, no usable echo
     0  12,720        0  41,730  clear

Layers over time
No period had a layer.
