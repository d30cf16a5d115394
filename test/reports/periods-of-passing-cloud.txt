Period 1: shots 1 to 2,000
Shots: 2,000 fired, 1,971 accepted, 9 rejected as the filter moved, 20 lost to full buffers
  1,923 with no filter
  16 with the 1/6 filter
  16 with the 1/36 filter
  16 with the 1/216 filter
Fit: 1.698 analog codes per photon, from 102 heights with no filter

Base m   Top m  Base ft  Top ft  Finding
18,000  and up   59,060  and up  unseen, out of range
 4,800  18,000   15,750  59,060  clear
 4,200   4,800   13,780  15,750  faint layer, 1.8 times the air's echo
     0   4,200        0  13,780  clear

Period 2: shots 2,001 to 4,000
Shots: 2,000 fired, 1,965 accepted, 3 rejected as the filter moved, 32 lost to full buffers
  987 with no filter
  978 with the 1/216 filter
Fit: 1.701 analog codes per photon, from 103 heights with no filter

Base m   Top m  Base ft  Top ft  Finding
 4,800  and up   15,750  and up  unseen, no usable echo
 4,200   4,800   13,780  15,750  faint layer, 1.8 times the air's echo, top not seen
   690   4,200    2,260  13,780  unseen, above cloud
   600     690    1,970   2,260  cloud, top not seen
     0     600        0   1,970  clear

Period 3: shots 4,001 to 6,000
Shots: 2,000 fired, 1,983 accepted, 0 rejected as the filter moved, 17 lost to full buffers
  1,983 with the 1/216 filter
Fit: 1.695 analog codes per photon, from 13 heights with the 1/216 filter

Base m   Top m  Base ft  Top ft  Finding
   810  and up    2,660  and up  unseen, above cloud
   600     810    1,970   2,660  cloud, top not seen
     0     600        0   1,970  clear

Period 4: shots 6,001 to 8,000
Shots: 2,000 fired, 1,968 accepted, 9 rejected as the filter moved, 23 lost to full buffers
  1,920 with no filter
  16 with the 1/6 filter
  16 with the 1/36 filter
  16 with the 1/216 filter
Fit: 1.699 analog codes per photon, from 102 heights with no filter

Base m   Top m  Base ft  Top ft  Finding
18,000  and up   59,060  and up  unseen, out of range
 4,800  18,000   15,750  59,060  clear
 4,200   4,800   13,780  15,750  faint layer, 1.8 times the air's echo
     0   4,200        0  13,780  clear

Whole run
Shots: 8,000 fired, 7,887 accepted, 21 rejected as the filter moved, 92 lost to full buffers
  4,830 with no filter
  32 with the 1/6 filter
  32 with the 1/36 filter
  2,993 with the 1/216 filter
Fit: 1.699 analog codes per photon, from 102 heights with no filter

Base m   Top m  Base ft  Top ft  Finding
18,000  and up   59,060  and up  unseen, out of range
 4,800  18,000   15,750  59,060  clear
 4,200   4,800   13,780  15,750  faint layer, 1.8 times the air's echo
   690   4,200    2,260  13,780  clear
   600     690    1,970   2,260  cloud
     0     600        0   1,970  clear

Layers over time
Base m  Top m  Base ft  Top ft  First shot  Last shot  Finding
 4,200  4,800   13,780  15,750           1      8,000  faint layer, still there
   600    810    1,970   2,660       2,001      6,000  cloud, no longer found
