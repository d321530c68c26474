// Days that are written by hand, for the tests of several modules.
import ./cast { Person }
import ./day { Day, Whereabouts }
import ./scene { Place, Scene }

// At dawn the baker and the fisher have keys, the potter and the weaver have fans, the logger and
// the florist have books, and the miller and the drummer have teapots.
pub fn day_of(scenes: [Scene]) -> Day {
  places = Person.all[..8].map(person => Place.held(person))
  var built = Day.new(Whereabouts { places }) else panic("the owners are all different")
  for next in scenes { expect built.add(next) }
  built
}
