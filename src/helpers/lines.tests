// The exercises in a scene.
import calls { Seen }
import server/scenarios { TestClient }
import ../../share/exercise { Ranking }
import ../../share/line { max_points, points_costing }
import ../authoring { Authored, Design }

// Every set of these points adds up to different minutes. Unless you say otherwise, the break is in
// stretch D, between P3 and P4.
pub fn mill_lane(broken: Size = 3, ranking: Ranking = :minutes_spent) -> Design {
  Design {
    title: "Mill Lane",
    report: "Dead since the storm.",
    points: points_costing([4, 8, 32, 2, 16]),
    broken,
    ranking,
  }
}

// Has as many points as a line may, which all cost the same.
pub fn longest_line(broken: Size, minutes: Int = 5, ranking: Ranking = :minutes_spent) -> Design {
  Design {
    ..mill_lane(broken: broken, ranking: ranking),
    points: points_costing(List.filled(max_points, minutes)),
  }
}

// Returns a line whose points have these names, and whose break is in stretch B.
pub fn line_named(names: [Text]) -> Design {
  var points = points_costing(List.filled(names.size, 5))
  for i, name in names { points[i].name = name }
  Design { ..mill_lane(broken: 1), points }
}

pub fn as_it_is(instructor: TestClient, id: Str) -> Seen<Authored> {
  Seen.of(instructor.send(Server.authoring.one(id)))
}

// Creates an exercise, opens it and returns its id.
pub fn opened(instructor: TestClient, design: Design) -> Text {
  id = instructor.send(Server.authoring.create(design))
  instructor.send(Server.authoring.open(as_it_is(instructor, id)))
  id
}
