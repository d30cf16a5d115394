Period 1: shots 1 to 1,000
Shots: 1,000 fired, 683 accepted, 0 rejected as the filter moved, 317 lost to full buffers
  683 with the 1/6 filter
Fit: 1.700 analog codes per photon, from 64 heights with the 1/6 filter

Base m   Top m  Base ft  Top ft  Finding
 8,790  and up   28,840  and up  unseen, no usable echo
 2,700   8,790    8,860  28,840  clear
 2,100   2,700    6,890   8,860  faint layer, 2.7 times the air's echo
     0   2,100        0   6,890  clear

Period 2: shots 1,001 to 2,000
Shots: 1,000 fired, 714 accepted, 0 rejected as the filter moved, 286 lost to full buffers
  714 with the 1/6 filter
Fit: 1.704 analog codes per photon, from 54 heights with the 1/6 filter

Base m   Top m  Base ft  Top ft  Finding
 9,180  and up   30,120  and up  unseen, no usable echo
     0   9,180        0  30,120  clear

Whole run
Shots: 2,000 fired, 1,397 accepted, 0 rejected as the filter moved, 603 lost to full buffers
  1,397 with the 1/6 filter
Fit: 1.702 analog codes per photon, from 64 heights with the 1/6 filter

Base m   Top m  Base ft  Top ft  Finding
10,170  and up   33,370  and up  unseen, no usable echo
 2,700  10,170    8,860  33,370  clear
 2,100   2,700    6,890   8,860  faint layer, 1.8 times the air's echo
     0   2,100        0   6,890  clear

Layers over time
Base m  Top m  Base ft  Top ft  First shot  Last shot  Finding
 2,100  2,700    6,890   8,860           1      1,000  faint layer, no longer found
