Shots: 5,005 fired, 4,932 accepted, 12 rejected as the filter moved, 61 lost to full buffers
  4,883 with no filter
  16 with the 1/6 filter
  16 with the 1/36 filter
  17 with the 1/216 filter
Stopped early: the detector was overwhelmed behind the darkest filter
Fit: 1.699 analog codes per photon, from 102 heights with no filter

Base m   Top m  Base ft  Top ft  Finding
 4,800  and up   15,750  and up  unseen, no usable echo
 4,200   4,800   13,780  15,750  faint layer, 1.8 times the air's echo, top not seen
   180   4,200      590  13,780  unseen, above cloud
   150     180      490     590  cloud, top not seen
     0     150        0     490  clear
