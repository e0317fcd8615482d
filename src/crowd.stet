// Finds room on the map for labels, so that none hides another or a mark. Sizes are in millimetres.
import ./view { Panel, Place }

// A disc that a mark or a label fits in.
pub data Footprint { centre: Place, radius: F64 }

pub type Crowd { panel: Panel, pub readonly taken: List<Footprint> }

// A label looks best with nothing else within this many times its radius.
const elbow_room = 2.0

pub fn Crowd.new(panel: Panel) -> Crowd { Crowd { panel, taken: [] } }

pub fn Crowd.add(edit self, centre: Place, radius: F64) {
  @taken.push(Footprint { centre, radius })
}

// The first choice that has elbow room, or else the least crowded one.
pub fn Crowd.roomiest(self, choices: [Place], radius: F64) -> Place {
  choices.first_where(place => room_at(place, @taken) > elbow_room * radius)
    else choices.min_by(place => -room_at(place, @taken))
    else panic("there's a place to choose")
}

// Takes the roomiest choice, unless a label would touch something even there.
pub fn Crowd.fit(edit self, choices: [Place], radius: F64) -> Footprint? {
  centre = @roomiest(choices, radius)
  if room_at(centre, @taken) < radius { return none }
  @add(centre, radius)
  Footprint { centre, radius }
}

// Takes a place for every label. Those that fit none of their choices go to the nearest empty
// places, and shrink if there are too few.
pub fn Crowd.fit_all(edit self, labels: [List<Place>], radius: F64) -> List<Footprint> {
  fitted = labels.map(choices => @fit(choices, radius))
  var vacant = List<Place>(), smaller = radius
  left_over = fitted.count(footprint => footprint is none)
  while vacant.size < left_over {
    vacant = @vacancies(smaller)
    if vacant.size < left_over { smaller *= 0.8 }
  }

  List.filled_by(labels.size, i => {
    if fitted[i] is some(footprint) { return footprint }
    closest = vacant.find_min_by(place => place.distance_to(labels[i][0]))
      else panic("there's a vacancy for each")
    centre = vacant.swap_remove(closest)
    @add(centre, smaller)
    Footprint { centre, radius: smaller }
  })
}

// Places where labels would touch neither each other nor anything that's there already.
fn Crowd.vacancies(self, radius: F64) -> List<Place> {
  @panel.rows(2.0 * radius).flat_map(row => {
    near = @taken.filter(other => (other.centre.y - row[0].y).abs() < radius + other.radius)
    row.filter(place => room_at(place, near) >= radius)
  })
}

fn room_at(place: Place, taken: [Footprint]) -> F64 {
  var room = F64.infinity()
  for other in taken {
    room = min(room, place.distance_to(other.centre) - other.radius)
  }

  room
}
