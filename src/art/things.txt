key
.yyy......
yy.yy.....
y...yyyyyy
yy.yyYYyYy
.yyy...y.y
.......y.y

fan
...rrrr...
.rrwrrwrr.
rwrrwwrrwr
.rwrwwrwr.
...wwww...
....nn....

book
.BBBBBBBB.
.BbbbbbbBw
.BbyyyybBw
.BbbbbbbBw
.BBBBBBBBw
..wwwwwwww

teapot
....JJ....
j..jjjj.JJ
jjjjwjjj.J
.jjwjjjj.J
..jjjjjjJ.
...JJJJ...
