import ./color { rgb }

fn drawing(art: Str) -> Picture {
  Picture.from_art(art.replace("/", "\n"), letter => if letter == '#' { ink } else { rgb(letter) })
}

test "a stamp covers only what it paints, and is clipped at the edges" {
  var page = drawing("aaa/aaa")
  page.stamp(drawing("bb/.b"), 0, -1)
  page.stamp(drawing("cc/cc"), 2, 1)
  page.stamp(drawing("d"), each(-1, 3), 0)
  expect page == drawing("aba/aac")
}

test "a disc is round" {
  var page = Picture(5, 5)
  page.disc(2, 2, 2, ink)
  expect page == drawing(".###./#####/#####/#####/.###.")
}

expect drawing("ab./c..").mirrored() == drawing(".ba/..c")
expect drawing("a").outlined() == drawing(".#./#a#/.#.")
expect drawing("a./.c").average(0, 0, 2) == rgb(98)
expect drawing("a").average(5, 0, 2) is none
