Shots: 10,000 fired, 9,890 accepted, 9 rejected as the filter moved, 101 lost to full buffers
  9,842 with no filter
  16 with the 1/6 filter
  16 with the 1/36 filter
  16 with the 1/216 filter
Fit: 1.699 analog codes per photon, from 77 heights with no filter

Base m   Top m  Base ft  Top ft  Finding
 9,780  and up   32,090  and up  unseen, no usable echo
 5,220   9,780   17,130  32,090  clear
 4,680   5,220   15,350  17,130  faint layer, 4.7 times the air's echo
 4,110   4,680   13,480  15,350  unseen, in a layer's shadow
 3,480   4,110   11,420  13,480  faint layer, 20.8 times the air's echo, top not seen
     0   3,480        0  11,420  clear
