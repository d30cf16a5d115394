Shots: 1,000 fired, 981 accepted, 9 rejected as the filter moved, 10 lost to full buffers
  933 with no filter
  16 with the 1/6 filter
  16 with the 1/36 filter
  16 with the 1/216 filter
Fit: 1.699 analog codes per photon, from 110 heights with no filter

Base m   Top m  Base ft  Top ft  Finding
 8,460  and up   27,760  and up  unseen, no usable echo
 5,820   8,460   19,090  27,760  clear
 5,190   5,820   17,030  19,090  faint layer, 21.2 times the air's echo
     0   5,190        0  17,030  clear
