Shots: 10,000 fired, 9,875 accepted, 24 rejected as the filter moved, 101 lost to full buffers
  8,848 with no filter
  587 with the 1/6 filter
  392 with the 1/36 filter
  48 with the 1/216 filter
Fit: 1.698 analog codes per photon, from 101 heights with no filter

Base m   Top m  Base ft  Top ft  Finding
 3,060  and up   10,040  and up  unseen, above cloud
 3,000   3,060    9,840  10,040  cloud, top not seen
 2,970   3,000    9,740   9,840  clear
 2,910   2,970    9,550   9,740  cloud
 2,880   2,910    9,450   9,550  clear
 2,550   2,880    8,370   9,450  cloud
 2,490   2,550    8,170   8,370  clear
 2,460   2,490    8,070   8,170  cloud
 2,400   2,460    7,870   8,070  clear
 2,280   2,400    7,480   7,870  cloud
 2,220   2,280    7,280   7,480  clear
 2,190   2,220    7,190   7,280  cloud
     0   2,190        0   7,190  clear
