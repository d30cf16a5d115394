Period 1: shots 1 to 1,000
Shots: 1,000 fired, 981 accepted, 9 rejected as the filter moved, 10 lost to full buffers
  933 with no filter
  16 with the 1/6 filter
  16 with the 1/36 filter
  16 with the 1/216 filter
Fit: 1.699 analog codes per photon, from 103 heights with no filter

Base m   Top m  Base ft  Top ft  Finding
18,000  and up   59,060  and up  unseen, out of range
 4,800  18,000   15,750  59,060  clear
 4,200   4,800   13,780  15,750  faint layer, 1.8 times the air's echo
     0   4,200        0  13,780  clear

Period 2: shots 1,001 to 2,000
Shots: 1,000 fired, 990 accepted, 0 rejected as the filter moved, 10 lost to full buffers
  990 with no filter
Fit: 1.700 analog codes per photon, from 120 heights with no filter

Base m   Top m  Base ft  Top ft  Finding
18,000  and up   59,060  and up  unseen, out of range
 5,400  18,000   17,720  59,060  clear
 4,800   5,400   15,750  17,720  faint layer, 1.8 times the air's echo
     0   4,800        0  15,750  clear

Period 3: shots 2,001 to 3,000
Shots: 1,000 fired, 978 accepted, 9 rejected as the filter moved, 13 lost to full buffers
  1 with no filter
  945 with the 1/6 filter
  16 with the 1/36 filter
  16 with the 1/216 filter
Fit: 1.702 analog codes per photon, from 57 heights with the 1/6 filter

Base m   Top m  Base ft  Top ft  Finding
 4,410  and up   14,470  and up  unseen, above cloud
 4,200   4,410   13,780  14,470  cloud, top not seen
     0   4,200        0  13,780  clear

Whole run
Shots: 3,000 fired, 2,949 accepted, 18 rejected as the filter moved, 33 lost to full buffers
  1,924 with no filter
  961 with the 1/6 filter
  32 with the 1/36 filter
  32 with the 1/216 filter
Fit: 1.700 analog codes per photon, from 116 heights with no filter

Base m   Top m  Base ft  Top ft  Finding
 5,400  and up   17,720  and up  unseen, no usable echo
 4,290   5,400   14,070  17,720  faint layer, 1.6 times the air's echo, top not seen
 4,200   4,290   13,780  14,070  cloud
     0   4,200        0  13,780  clear

Layers over time
Base m  Top m  Base ft  Top ft  First shot  Last shot  Finding
 4,200  5,400   13,780  17,720           1      2,000  faint layer, hidden
 4,200  4,410   13,780  14,470       2,001      3,000  cloud, still there
