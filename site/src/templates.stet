// Ready-made lines that an instructor can start from. None has a break, since anyone can read the
// page's code.
import ../../share/line { Kind, Minutes, Point, PointName, Points }

pub table Template | label: Str {
  short_drop       | "Short drop"
  town_street      | "Town street"
  country_lane     | "Country lane"
}

pub fn Template.points(self) -> Points {
  stops: List<(PointName, Kind, Minutes)> = match self {
    :short_drop => [
      ("Street cabinet", :cabinet, 10), ("Corner pole", :pole, 25),
      ("Garden pedestal", :pedestal, 5),
    ]
    :town_street => [
      ("Cable vault", :manhole, 20),
      ("High Street cabinet", :cabinet, 10),
      ("Market manhole", :manhole, 45),
      ("Bridge manhole", :manhole, 60),
      ("School cabinet", :cabinet, 12),
      ("Park pedestal", :pedestal, 8),
      ("Drop pole", :pole, 25),
    ]
    :country_lane => [
      ("Village cabinet", :cabinet, 8),
      ("Crossroads manhole", :manhole, 40),
      ("Chapel pedestal", :pedestal, 12),
      ("Orchard pole", :pole, 25),
      ("River pole", :pole, 55),
      ("Ridge pole", :pole, 70),
      ("Dairy cabinet", :cabinet, 15),
      ("Barn pole", :pole, 30),
      ("Gate pedestal", :pedestal, 18),
    ]
  }

  List.filled_by(stops.size, i => {
    (name, kind, minutes) = stops[i]
    Point { id: i, name, kind, minutes }
  })
}

expect Template.all.map(template => template.points().size) == [3, 7, 9]
