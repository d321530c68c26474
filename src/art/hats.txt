straw
...........
...........
.....y.....
...yyyyy...
.yyyyyyyyy.
YYYYYYYYYYY

top
...kkkkk...
...kkkkk...
...kkkkk...
...kkkkk...
...rrrrr...
.kkkkkkkkk.

beret
...........
...........
...........
....B......
.bbbbbbb...
.bbBBBBB...

turban
...........
....www....
..wwwaww...
.wwwawwww..
.wwawwrww..
..awwwww...

plumed
.rr........
.rrr.......
..rr.......
...rGGG....
...GGGGG...
..ggggggggg

pointed
...vv......
....vv.....
....vvv....
....vyv....
...vvvvv...
.vvvvvvvvv.

fez
...........
...........
..yyrrr....
..y.rrr....
..yrrrrr...
...RRRRR...

winged
...........
....kk.....
....kkk....
kk.kkkkk.kk
kkkkkjkkkkk
...kkkkk...

bowler
...........
...........
....TTT....
...TTTTT...
...nnnnn...
..TTTTTTT..

tricorn
...........
...........
y....y....y
By..yBy..yB
BByyBBByyBB
.BBBBBBBBB.

bobble
....ww.....
....ww.....
....ooo....
...ooooo...
...ooooo...
...wwwww...

jester
...........
.rr.....gg.
yrrr...gggy
y.rrr.ggg.y
...rrrgg...
...yyyyy...
