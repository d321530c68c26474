cart
......yyyyyyyy........
...yyyyYyyyyYyyy......
..yyYyyyyyYyyyyyy.....
.yyyyyYyyyyyyYyyYy....
.YyYyyyyYyyYyyyyyY....
nTTTTTTTTTTTTTTTTTn...
nTTTTTTnnnnnTTTTTTnnnn
nnnnnnntttttnnnnnnn...
.....nttnnnttn...n....
.....nttnKnttn...n....
.....nttnnnttn...n....
......ntttttn....n....
.......nnnnn..........

barrow
......gg..ggg..gg.....
.....gggGggggGgggg....
nn...GggGGggGGGggG....
.nnnRRRRRRRRRRRRRRR...
....nRrrrrrrrrrrrR....
......RrrrrrrrrkkkK...
.......RRRRRRRkaaak...
.......n......kaKak...
.......n......kaaak...
......nn.......kkk....

donkey
.................A.A..
......tttttttt...A.A..
......tTtTtTtt..kAAAA.
...AAArTtTtTtrAkAAKAAa
..kAAArtTtTtTrAAAAAAaa
.k.AAArrTtTtrrAAA..aa.
.k.AAArrrrrrrrAA......
.k.AAAyAyAyAyAAA......
...AAAaaaaaaaAAA......
...AA.A......A.A......
...A..A......A..A.....
...k..k......k..k.....

well
.......RRRRRRRR.......
....RRRrrrrrrrrRRR....
.RRRRRRRRRRRRRRRRRRRR.
..n................n..
..n................n..
..n................n..
..n................n..
..n................n..
..n................n..
..n................n..
..n................n..
..n................n..
.aaaaaaaaaaaaaaaaaaaa.
..AAAkAAAAkAAAAkAAAA..
..aaakaaaakaaaakaaaa..
..kkkkkkkkkkkkkkkkkk..
..akaaaakaaaakaaaaka..
..akaaaakaaaakaaaaka..
..kkkkkkkkkkkkkkkkkk..
..gaakaaaakaaaakaagg..

shrine
k....................k
kkkkkkkkkkkkkkkkkkkkkk
.rrrrrrrrrrrrrrrrrrrr.
..rr......yy......rr..
rrrrrrrrrrrrrrrrrrrrrr
..rr..............rr..
..rr..............rr..
..rr..............rr..
..rr..............rr..
..rr..............rr..
..rr..............rr..
..rr..............rr..
..rr..............rr..
..rr..............rr..
..rr.wwwwwwwwwwww.rr..
..rr..aaaaaaaaaa..rr..
..rr....AaaaaA....rr..
..rr....AayyaA....rr..
..rr....AaaaaA....rr..
..RR....AaaaaA....RR..
..kk..aaaaaaaaaa..kk..
..kk.AAAAAAAAAAAA.kk..

nest
..................kk..
.................ykKk.
..................kkk.
..................wwkk
....t............twwBk
....TtTtTtTtTtTtTT.wkB
.....TnTtnTtTnTtT..y.B
.gg...nTnTnTnTnnnnnnn.
gGgg.....nnnn.........
.gGnnn...nnn....gg....
.....nnnnnnn..nnGgg...
.........nnnnnn..g....
.........nnT..........
.........nnT..........
........nnnTn.........
