Period 1: shots 1 to 1,000
Shots: 1,000 fired, 981 accepted, 9 rejected as the filter moved, 10 lost to full buffers
  933 with no filter
  16 with the 1/6 filter
  16 with the 1/36 filter
  16 with the 1/216 filter
Fit: 1.699 analog codes per photon, from 103 heights with no filter

Base m   Top m  Base ft  Top ft  Finding
18,000  and up   59,060  and up  unseen, out of range
 4,800  18,000   15,750  59,060  clear
 4,200   4,800   13,780  15,750  faint layer, 1.8 times the air's echo
     0   4,200        0  13,780  clear

Period 2: shots 1,001 to 2,000
Shots: 1,000 fired, 987 accepted, 3 rejected as the filter moved, 10 lost to full buffers
  1 with no filter
  986 with the 1/216 filter
Fit: 1.695 analog codes per photon, from 13 heights with the 1/216 filter

Base m   Top m  Base ft  Top ft  Finding
   810  and up    2,660  and up  unseen, above cloud
   600     810    1,970   2,660  cloud, top not seen
     0     600        0   1,970  clear

Whole run
Shots: 2,000 fired, 1,968 accepted, 12 rejected as the filter moved, 20 lost to full buffers
  934 with no filter
  16 with the 1/6 filter
  16 with the 1/36 filter
  1,002 with the 1/216 filter
Fit: 1.699 analog codes per photon, from 103 heights with no filter

Base m   Top m  Base ft  Top ft  Finding
 4,800  and up   15,750  and up  unseen, no usable echo
 4,200   4,800   13,780  15,750  faint layer, 1.8 times the air's echo, top not seen
   690   4,200    2,260  13,780  unseen, above cloud
   600     690    1,970   2,260  cloud, top not seen
     0     600        0   1,970  clear

Layers over time
Base m  Top m  Base ft  Top ft  First shot  Last shot  Finding
 4,200  4,800   13,780  15,750           1      1,000  faint layer, hidden
   600    810    1,970   2,660       1,001      2,000  cloud, still there
