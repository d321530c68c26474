loaves
........
........
........
.t...t..
tt.t.tt.
tw.t.wt.
ttTttTt.
wtTwtTw.
ttTttTt.
nnnnnnnn
nTnTnTn.
TnTnTnT.
.TnTnT..
........

rod
.nn.....
.wnn....
.w.n....
.w.nn...
.w..n...
.b..nn..
bbb..n..
bwb..nn.
bwb...n.
bbb...nn
.b.....n
b.b.....
........
........

jars
........
........
..BBBB..
...bb...
..bwwb..
..bbbb..
.TTTTTT.
..oooo..
.oooooo.
oowowooo
oooooooo
.oooooT.
..TTTT..
........

cloth
........
........
........
........
........
.rrrrrr.
.rwrrrr.
.RRRRRR.
bbbbbbb.
bwbbbbbn
BBBBBBB.
.yyyyyy.
.ywyyyy.
.YYYYYY.

firewood
........
........
........
.n...n..
.n.T.n..
.TnTnT.n
.TnTnTnn
.TnTnTn.
.yyyyyyy
.TnTnTn.
.TnTnTn.
.yyyyyyy
.TnTnTn.
.n.T.n..

flowers
........
........
...p....
.r.pp.y.
rrr.gyy.
.rgwg.p.
ygGwwgpp
yyGgGgG.
.ttttttt
.tTtTtT.
..tTtT..
..TtTt..
...Tt...
........

sack
........
........
........
.....w.w
......n.
...wwww.
..wwwwwa
.wwwwwwa
wwwbbwwa
wwwbbwwa
wwwwwwwa
wwwwwwa.
.aaaaa..
........

drum
........
........
........
........
w.....w.
.n...n..
.wwwwww.
wwwwwwww
yyyyyyyy
rwrrrwrr
rrwrwrwr
rrrwrrrw
yyyyyyyy
........

ladder
..T...T.
..TtttT.
..T...T.
..T...T.
..TtttT.
..T...T.
..T...T.
..TtttT.
..T...T.
..T...T.
..TtttT.
..T...T.
..T...T.
..TtttT.

brush
k.k.k...
.kkk....
kkkkk...
.kkk....
k.nk....
..nn....
...n....
...nn...
....n...
....nn..
.....n..
.....nn.
......nn
.......n

birdcage
........
...nnnnn
...n....
..YYY...
.YwYwY..
YwwwwwY.
YwwrroY.
YrrrwwY.
YwwnwwY.
YYYYYYY.
........
........
........
........

sheaf
........
y..y..y.
yy.y.yy.
.yyyyyy.
yyYyyYyy
.yYyYyy.
..YyYy..
...YY...
...rrrrr
...YY...
..YyYY..
..YyyY..
.Y.YY.Y.
........
