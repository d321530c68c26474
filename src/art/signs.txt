arrow
.....R..
.....RR.
RRRRRRRR
.....RR.
.....R..

coins
.aw.....
awaa.aw.
.aa.awaa
.....aa.

surprise
RR
RR
RR
RR
..
RR

puzzlement
.RRR.
RR.RR
...RR
..RR.
.....
..RR.

tumble
........RR..RR
....RR........
..............
.R............
.R............
..............
R.............

pennant
KKKK....
KyyKKK..
KyyyyKKK
KyyyyyyK
KyyyyKKK
KyyKKK..
KyKK....
KyK.....
KKK.....

wedge
...wcccw...
..wcccccw..
.wcccccccw.
wcccccccccw
wwwwwwwwwww
