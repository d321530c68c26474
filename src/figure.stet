// Draws a townsperson up close, facing right.
import ./art
import ./cast { Bundle, Coat, Hat, Look }
import ./color { Color, rgb }
import ./picture { Picture }

const hats: [u8] = embed "art/hats.txt"
const bundles: [u8] = embed "art/bundles.txt"
const bodies: [u8] = embed "art/bodies.txt"

pub type Pose = walking | reaching

pub fn draw(look: Look, pose: Pose) -> Picture {
  var person = Picture(18, 20)
  person.stamp(draw_bundle(look.bundle), 0, 5)
  person.stamp(art.drawing(bodies, pose.name, rgb(dye(look.coat))), 7, 5)
  person.stamp(draw_hat(look.hat), 6, 0)
  person.outlined()
}

fn draw_hat(hat: Hat) -> Picture { art.drawing(hats, hat.name) }

fn draw_bundle(bundle: Bundle) -> Picture { art.drawing(bundles, bundle.name) }

table dye(coat: Coat) -> u32 {
  :red     => 0xd8382e
  :orange  => 0xf08428
  :yellow  => 0xf0c830
  :lime    => 0xa4d040
  :green   => 0x30964c
  :teal    => 0x20a8a0
  :sky     => 0x70bcf4
  :blue    => 0x3460d0
  :violet  => 0x8450c8
  :magenta => 0xc8389c
  :pink    => 0xf8a0b8
  :white   => 0xf8f4ec
}

// Someone in the crowd has no hat, no bundle and no outline, so can't be taken for one of the cast.
pub fn draw_bystander(cloth: Color, pose: Pose) -> Picture { art.drawing(bodies, pose.name, cloth) }
