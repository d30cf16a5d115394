Shots: 5 fired, 2 accepted, 3 rejected as the filter moved, 0 lost to full buffers
  1 with no filter
  1 with the 1/216 filter
Stopped early: the detector was overwhelmed behind the darkest filter
Fit: none, as too little of the echo was sound in both channels

Base m   Top m  Base ft  Top ft  Finding
    30  and up      100  and up  unseen, above cloud
     0      30        0     100  cloud, top not seen
