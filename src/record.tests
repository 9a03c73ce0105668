// The proofs say nothing about a call that panics, or about the way from a request to an export. So
// this plays made-up lessons on the real server, beside a plain model that shares no code with it.
import server/scenarios { TestClient }
import ../share/exercise { Ranking, Tenths }
import ../share/line { points_costing }
import ./authoring { Design }
import ./exercises { Measure }
import ./fieldwork
import ./losses { Judgment, model_judgment }
import ./main { play }
import ./people
import ./standings
import ./helpers/lines { mill_lane, opened }
import ./helpers/screens { teaching }
import ./helpers/users { invited, signed_in }

// With a short line and two equal costs, full credit and ties both come often.
const costs: List<Int> = [5, 7, 5]

// The best plan tests the middle point and then one end, wherever the break is.
const par_minutes = 12

type Who = ann | bo | cy
type Which = Int where 0 <= it <= 1
type Stretch = Int where 0 <= it <= 3  // As a point, 3 is off the line.
type Tests = List<Stretch> where it.size <= 4

type Move =
  | listen(Who, Which, Tests)
  | guess(Who, Which, Stretch)
  | solve(Who, Which)
  | close(Which)
  | switch_role(Who)

type Moves = List<Move> where 6 <= it.size <= 14

// One trainee's work on one exercise.
data Sheet {
  broken: Int,
  ranking: Ranking,
  possible: List<Int> = [0, 1, 2, 3],
  tested: List<Int> = [],
  judged: List<(Tenths, Int?)> = [],    // each test's loss and best point
  chosen: List<(Int, List<Int>)> = [],  // each test's point, and what was possible before it
  lost: Tenths = 0,
  minutes: Int = 0,
  wasted_minutes: Int = 0,
  outcome: Outcome = :not_started,
  is_over: Bool = false,
}

data Pupil {
  name: Text,
  id: Text,
  client: TestClient,
  sheets: List<Sheet>,
  is_instructor: Bool = false,
}

fn Pupil.listen(edit self, id: Str, which: Which, point: Size) {
  status = @client.post_call(Server.fieldwork.test_point(id, point)).status()
  edit sheet = @sheets[which]
  if @is_instructor or sheet.is_over or point >= costs.size or sheet.tested.has(point) {
    expect status == if @is_instructor { 403 } else { 400 }
    return
  }

  expect status == 200
  left = sheet.possible.filter(stretch => (stretch > point) == (sheet.broken > point))
  if left == sheet.possible { sheet.wasted_minutes += costs[point] }
  (lost, best) = model_judgment(costs, sheet.possible, point)
  sheet.judged.push((lost, best))
  sheet.chosen.push((point, sheet.possible))
  sheet.lost += lost
  sheet.minutes += costs[point]
  sheet.tested.push(point)
  sheet.possible = left
  sheet.outcome = :working
}

fn Pupil.diagnose(edit self, id: Str, which: Which, stretch: Size) {
  status = @client.post_call(Server.fieldwork.diagnose(id, stretch)).status()
  edit sheet = @sheets[which]
  if @is_instructor or sheet.is_over {
    expect status == if @is_instructor { 403 } else { 400 }
    return
  }

  expect status == 200
  sheet.is_over = true
  sheet.outcome = if stretch != sheet.broken {
    :wrong
  } else if sheet.possible.size == 1 {
    :full
  } else {
    :lucky
  }
}

test "the server agrees with a plain model of a lesson" (
  first: (Stretch, Ranking),
  second: (Stretch, Ranking),
  moves: Moves,
) with scenarios {
  set_time_limit(2m)
  play(() => {
    admin = signed_in("admin")
    blank = [first, second].map(((broken, ranking)) => Sheet { broken, ranking })
    ids = blank.map(sheet => opened(admin, Design {
      ..mill_lane(broken: sheet.broken, ranking: sheet.ranking),
      points: points_costing(costs),
    }))

    var pupils = Who.all.map(who => {
      (client, id) = invited(who.name)
      Pupil { name: who.name, id, client, sheets: blank }
    })

    for move in moves { make_move(edit pupils, admin, ids, move) }
    for pupil in pupils {
      if not pupil.is_instructor { expect_own_screens(pupil, ids) }
    }

    for which, id in ids {
      expect_comparison(admin, pupils, id, which)
      expect_costliest(admin, pupils.map(it => it.sheets[which]), id)
    }

    expect_standings(admin, pupils)
  })
}

fn make_move(edit pupils: List<Pupil>, admin: TestClient, ids: [Text], move: Move) {
  match move {
    :listen(who, which, points) => for point in points {
      pupils[Int(who)].listen(ids[which], which, point)
    }
    :guess(who, which, stretch) => pupils[Int(who)].diagnose(ids[which], which, stretch)
    :solve(who, which) => {
      edit pupil = pupils[Int(who)]
      actual = pupil.sheets[which].broken
      for point in max(actual - 1, 0)..=actual { pupil.listen(ids[which], which, point) }
      pupil.diagnose(ids[which], which, actual)
    }
    :close(which) => {
      admin.send(Server.authoring.close(ids[which]))
      for edit pupil in pupils {
        edit sheet = pupil.sheets[which]
        sheet.is_over = true
        if sheet.outcome == :working { sheet.outcome = :unfinished }
      }
    }
    :switch_role(who) => {
      edit pupil = pupils[Int(who)]
      pupil.is_instructor = not pupil.is_instructor
      admin.send(
        Server.people.set_role(pupil.id, if pupil.is_instructor { :instructor } else { :trainee })
      )
    }
  }
}

fn expect_own_screens(pupil: Pupil, ids: [Text]) {
  oldest_first = pupil.client.send(Server.exercises.list()).reversed()
  for which, sheet in pupil.sheets {
    expect oldest_first[which].progress == :own(sheet.outcome, sheet.minutes, sheet.measure())
    expect oldest_first[which].par_minutes == if sheet.is_over { some(par_minutes) } else { none }
    match pupil.client.send(Server.exercises.show(ids[which])) {
      :working(job) =>
        expect not sheet.is_over and job.readings.map(it => Int(it.point)) == sheet.tested
      :reviewing(review) => {
        expect sheet.is_over and review.outcome == sheet.outcome
        expect review.steps.map(it => it.point) == sheet.tested
        expect review.judgments.map(it => (it.lost, it.best.map(point => Int(point))))
          == sheet.judged
        expect review.lost == sheet.lost
        expect sheet.possible.first() == review.left.first
          and sheet.possible.last() == review.left.last
      }
      :teaching(_, _, _) => panic("a trainee was shown the instructors' screen")
    }
  }
}

fn Sheet.measure(self) -> Measure? {
  if not @is_over or @outcome == :not_started { return none }
  if @ranking == :method { return :lost(@lost) }
  if @outcome == :full { :over_par(@minutes - par_minutes) } else { none }
}

fn Sheet.ranked_by(self) -> Tenths {
  if @ranking == :method { @lost } else { Tenths(@minutes) }
}

fn expect_comparison(admin: TestClient, pupils: [Pupil], id: Str, which: Which) {
  found = teaching(admin, id).results
  begun = pupils.map(it => it.sheets[which]).filter(it => it.outcome != :not_started)
  times = begun.filter(it => it.outcome == :full).map(it => it.ranked_by()).sorted()
  expect found.scores.size == begun.size
  for score in found.scores {
    sheet = named(pupils, score.name).sheets[which]
    expect (score.outcome, score.minutes, score.wasted_minutes, score.lost)
      == (sheet.outcome, sheet.minutes, sheet.wasted_minutes, sheet.lost)
    expect score.place
      == if sheet.outcome == :full {
        times.find(sheet.ranked_by()).map(i => Int(i) + 1)
      } else {
        none
      }
  }

  in_order = found.scores.map(score => named(pupils, score.name).sheets[which])
  expect in_order == in_order.sorted_by(sheet => (Int(sheet.outcome), sheet.ranked_by()))
  expect found.times_tested
    == List.filled_by(costs.size, point => Int(begun.count(it => it.tested.has(point))))
  card = admin.send(Server.exercises.list()).first_where(it => it.id == id)
  expect card?.par_minutes == par_minutes and found.par_minutes == par_minutes
  expect card?.progress
    == :class(begun.size, begun.count(it => it.outcome is :full | :lucky | :wrong))
}

fn expect_costliest(admin: TestClient, sheets: [Sheet], id: Str) {
  // Every choice that there could be, in the order that settles ties.
  var costly = List<(Int, Int, Int, Int?, Int, Tenths)>()
  for point in 0..costs.size {
    for first in 0..=costs.size {
      for last in first..=costs.size {
        possible = List.filled_by(last - first + 1, offset => first + offset)
        (lost, best) = model_judgment(costs, possible, point)
        trainees = sheets.count(sheet => sheet.chosen.has((point, possible)))
        if lost * trainees > 0 {
          costly.push((point, first, last, best, trainees, lost * trainees))
        }
      }
    }
  }

  costly.sort_by(it => -it.5)
  costly.truncate(3)
  expect costly == teaching(admin, id).costliest.map(it => {
    Judgment { point, left, best, .. } = it.judgment
    (Int(point), left.first, left.last, best.map(other => Int(other)), it.trainees, it.total)
  })
}

fn expect_standings(admin: TestClient, pupils: [Pupil]) {
  rows = admin.send(Server.standings.list())
  expect rows.size == pupils.count(pupil => pupil.sheets.any(it => it.outcome != :not_started))
  for row in rows {
    sheets = named(pupils, row.name).sheets
    solved = sheets.filter(it => it.outcome == :full)
    expect row.started == sheets.count(it => it.outcome != :not_started)
    expect row.full_credits == solved.size and (row.minutes else 0) == solved.sum(it => it.minutes)
    expect (row.over_par else 0) == solved.sum(it => it.minutes - par_minutes)
    behind = solved.sum(it => if it.ranking == :method {
      it.lost.units
    } else {
      10 * (it.minutes - par_minutes)
    })

    expect row.behind_plan == if solved.is_empty() { none } else { some(Tenths.units(behind)) }
  }

  expect rows == rows.sorted_by(row => (-row.full_credits, row.behind_plan else 0))
}

fn named(pupils: [Pupil], name: Str) -> Pupil {
  pupils.first_where(it => it.name == name) else panic("nobody has that name")
}
