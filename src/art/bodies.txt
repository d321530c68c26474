walking
..nnnnn....
..nssss....
..nssKs....
..sssss....
...sss.....
..ccccc....
.ccccccc...
.dcccccd...
.dcccccd...
.snnynns...
..ccccc....
..dcccc....
.ddccccc...
..k...k....
.kk...kk...

reaching
..nnnnn....
..nssss....
..nssKs....
..sssss....
...sss.....
..ccccc....
.ccccccccss
.dcccccddss
.dccccc....
.snnynn....
..ccccc....
..dcccc....
.ddcccc....
...k.k.....
...k.kk....
