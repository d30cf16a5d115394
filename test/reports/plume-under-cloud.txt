Shots: 10,000 fired, 9,890 accepted, 9 rejected as the filter moved, 101 lost to full buffers
  9,842 with no filter
  16 with the 1/6 filter
  16 with the 1/36 filter
  16 with the 1/216 filter
Fit: 1.698 analog codes per photon, from 55 heights with no filter

Base m   Top m  Base ft  Top ft  Finding
 4,440  and up   14,570  and up  unseen, above cloud
 4,200   4,440   13,780  14,570  cloud, top not seen
 3,600   4,200   11,810  13,780  unseen, in a layer's shadow
 3,000   3,600    9,840  11,810  faint layer, 22.9 times the air's echo, top not seen
     0   3,000        0   9,840  clear
