Shots: 1,000 fired, 981 accepted, 9 rejected as the filter moved, 10 lost to full buffers
  933 with no filter
  16 with the 1/6 filter
  16 with the 1/36 filter
  16 with the 1/216 filter
Fit: 1.699 analog codes per photon, from 116 heights with no filter

Base m   Top m  Base ft  Top ft  Finding
10,350  and up   33,960  and up  unseen, no usable echo
 5,820  10,350   19,090  33,960  unseen, in a layer's shadow
 5,190   5,820   17,030  19,090  faint layer, 21.4 times the air's echo, top not seen
     0   5,190        0  17,030  clear
