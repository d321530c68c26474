// Draws one scene up close. Things pass from left to right, as the day does.
import ./art
import ./cast { Cast, Person }
import ./figure
import ./picture { Picture }
import ./scene { Place, Scene, Spot, Thing }

const things: [u8] = embed "art/things.txt"
const spots: [u8] = embed "art/spots.txt"
const signs: [u8] = embed "art/signs.txt"

pub const width = 56
pub const height = 28

// A part of a scene, and how far its lower edge is above the ground.
data Piece { sprite: Picture, left: Int, lift: Int = 0 }

// Two people face each other across a gap, and a thing is held up in that gap.
const left_side = 2
const gap = 22
const right_side = 34
const hand_height = 5

pub fn draw(shown: Scene, people: Cast) -> Picture {
  claim result.width == width and result.height == height

  var whole = Picture(width, height)
  for piece in pieces(shown, people) { whole.stamp(piece.sprite, piece.left, piece.top()) }
  whole
}

// Draws a person or a resting place as a scene does, but with no thing.
pub fn portrait(who: Place, people: Cast) -> Picture {
  match who {
    :held(person) => figure.draw(people.look(person), :walking)
    :resting(spot) => draw_spot(spot)
  }
}

fn Piece.top(self) -> Int { height - @lift - @sprite.height }

fn pieces(shown: Scene, people: Cast) -> List<Piece> {
  match shown {
    :stroll(person) => [Piece { sprite: figure.draw(people.look(person), :walking), left: 17 }]
    :search(person) => [
      Piece { sprite: figure.draw(people.look(person), :reaching).mirrored(), left: 20 },
      Piece { sprite: sign("puzzlement"), left: 13, lift: 15 },
    ]
    :carry(:held(person), thing) => [
      Piece { sprite: figure.draw(people.look(person), :reaching), left: 12 },
      Piece { sprite: draw_thing(thing), left: 32, lift: hand_height },
    ]
    :carry(:resting(spot), thing) => resting(thing, spot, 16)
    :give(giver, thing, receiver) => meeting(giver, receiver, people) + passing(thing, hand_height)
    :sell(seller, thing, buyer) =>
      meeting(seller, buyer, people) + exchange(thing, sign("coins").outlined())
    :trade(left, given, right, taken) =>
      meeting(left, right, people) + exchange(given, draw_thing(taken))
    :drop(person, thing, spot) if spot.moves => resting(thing, spot, 30) + [
      Piece { sprite: figure.draw(people.look(person), :walking).mirrored(), left: 0 },
      Piece { sprite: sign("tumble"), left: 20, lift: ledge_height(spot) },
    ]
    :drop(person, thing, spot) => resting(thing, spot, 32) + [
      Piece { sprite: figure.draw(people.look(person), :reaching), left: 1 },
      Piece { sprite: sign("arrow"), left: gap, lift: 10 },
    ]
    :find(spot, thing, person) => passing(thing, hand_height, left: 24) + [
      Piece { sprite: draw_spot(spot), left: 0 },
      Piece { sprite: figure.draw(people.look(person), :reaching).mirrored(), left: 36 },
      Piece { sprite: sign("surprise"), left: 51, lift: 19 },
    ]
  }
}

fn meeting(left: Person, right: Person, people: Cast) -> List<Piece> {
  [
    Piece { sprite: figure.draw(people.look(left), :reaching), left: left_side },
    Piece { sprite: figure.draw(people.look(right), :reaching).mirrored(), left: right_side },
  ]
}

fn passing(thing: Thing, lift: Int, left: Int = gap) -> List<Piece> {
  [
    Piece { sprite: draw_thing(thing), left, lift },
    Piece { sprite: sign("arrow"), left: left + 1, lift: lift + 8 },
  ]
}

// A thing goes to the right, above what comes back for it.
fn exchange(thing: Thing, take payment: Picture) -> List<Piece> {
  passing(thing, 15) + [
    Piece { sprite: payment, left: gap, lift: hand_height },
    Piece { sprite: sign("arrow").mirrored(), left: gap + 1 },
  ]
}

fn resting(thing: Thing, spot: Spot, left: Int) -> List<Piece> {
  [
    Piece { sprite: draw_spot(spot), left },
    Piece { sprite: draw_thing(thing), left: left + 6, lift: ledge_height(spot) },
  ]
}

// How far above the ground a thing lies when it rests there.
table ledge_height(spot: Spot) -> Int {
  :cart   => 14
  :barrow => 11
  :donkey => 12
  :well   => 9
  :shrine => 9
  :nest   => 11
}

fn draw_thing(thing: Thing) -> Picture { art.drawing(things, thing.kind.name).outlined() }

fn draw_spot(spot: Spot) -> Picture { art.drawing(spots, spot.name).outlined() }

fn sign(name: Str) -> Picture { art.drawing(signs, name) }
