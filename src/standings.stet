// How each trainee has done over all of the exercises.
import fields
import server/backend { Staff, User }
import ../share/exercise { Ranking, Tenths }
import ./access
import ./record { Share, share }
import ./results { Score }
import ./state { Exercise, State }

// `minutes`, `over_par` and `behind_plan` cover just the exercises that earned full credit, so that
// a quick guess can't flatter anyone. They're none if there are no such exercises.
pub data Standing {
  key trainee_id: Text,
  name: Text,
  started: Int = 0,
  full_credits: Int = 0,
  wasted_minutes: Int = 0,
  minutes: Int? = none,
  over_par: Int? = none,
  behind_plan: Tenths? = none,
}

pub Standing is fields.Fields

// Whether this adds up what its trainee has saved on these exercises.
spec fn Standing.is_of(self, db: State, exercises: [(Text, Exercise)]) -> Bool {
  @started == exercises.sum(((id, _)) => share(db, id, @trainee_id).started)
    and @full_credits == exercises.sum(((id, _)) => share(db, id, @trainee_id).full_credits)
    and @wasted_minutes == exercises.sum(((id, _)) => share(db, id, @trainee_id).wasted_minutes)
    and (@minutes else 0) == exercises.sum(((id, _)) => share(db, id, @trainee_id).minutes)
    and (@over_par else 0) == exercises.sum(((id, _)) => share(db, id, @trainee_id).over_par)
    and (@behind_plan else 0).units
      == exercises.sum(((id, _)) => share(db, id, @trainee_id).tenths_behind)
    and @full_credits >= 0
    and (@minutes is none) == (@full_credits == 0)
    and (@over_par is none) == (@full_credits == 0)
    and (@behind_plan is none) == (@full_credits == 0)
}

spec fn Standing.is_named_by(self, db: State) -> Bool {
  @name == (db.names.row(@trainee_id) else "")
}

// Those with the most full credits come first, and then those who are least behind the plan.
export query list(staff: Staff, db: State) -> List<Standing> {
  claim if succeeds {
    every standing in result {
      standing.is_of(db, access.exercises(db, User.of_staff(staff)))
    }
  }

  claim if succeeds {
    every standing in result { standing.is_named_by(db) }
  }

  // Everyone who has started an exercise is there once, and nobody else is.
  claim if succeeds {
    every who: Text {
      result.count(standing => standing.trainee_id == who) == Int(
        access.exercises(db, User.of_staff(staff)).any(((id, _)) => record.has_started(db, id, who))
      )
    }
  }

  claim if succeeds {
    every i in 1..result.size {
      (above, below) = (result[i - 1], result[i])
      above.full_credits > below.full_credits
        or (above.full_credits == below.full_credits
          and (above.behind_plan else 0) <= (below.behind_plan else 0))
    }
  }

  user = User.of_staff(staff)
  exercises = access.exercises(db, user)
  var standings = Map<Text, Standing>()
  for done, (id, _) in exercises {
    invariant every who, standing in standings { standing.trainee_id == who }
    invariant are_named_by(standings, db)
    invariant every who: Text { standing_of(standings, who).is_of(db, exercises[..done]) }
    invariant every who: Text {
      standings.has(who) == exercises[..done].any(it => record.has_started(db, it.0, who))
    }

    add_exercise(edit standings, db, user, id)
  }

  prove every who: Text {
    standings.values().count(standing => standing.trainee_id == who) == Int(standings.has(who))
  } by {
    comes_once(standings.values(), who)
  }

  standings.values().sorted_by(
    it => (-it.full_credits, it.behind_plan else 0, results.tie_order(it.name, it.trainee_id))
  )
}

fn add_exercise(edit standings: Map<Text, Standing>, db: State, user: User, id: Str) {
  proved require are_named_by(standings, db)
  claim if succeeds { are_named_by(standings, db) }
  claim if succeeds {
    every who: Text {
      standing_of(standings, who).adds(share(db, id, who), standing_of(old standings, who))
    }
  }

  claim if succeeds {
    every who: Text {
      standings.has(who) == ((old standings).has(who) or record.has_started(db, id, who))
    }
  }

  found = results.of_exercise(db, user, id)
  for done, score in found.scores {
    invariant are_named_by(standings, db)
    invariant every who: Text {
      if found.scores[..done].count(it => it.trainee_id == who) == 0 {
        standings.get(who) == (old standings).get(who)
      } else {
        standings.has(who)
          and standing_of(standings, who).adds(share(db, id, who), standing_of(old standings, who))
      }
    }

    blank = Standing { trainee_id: score.trainee_id, name: score.name }
    standings.get_or_insert(score.trainee_id, blank).add(score, found.par_minutes, found.ranking)
  }
}

fn Standing.add(edit self, score: Score, par_minutes: Int, ranking: Ranking) {
  @started += 1
  @wasted_minutes += score.wasted_minutes
  if score.outcome != :full { return }
  @full_credits += 1
  @minutes = (@minutes else 0) + score.minutes
  @over_par = (@over_par else 0) + score.minutes - par_minutes
  behind = match ranking {
    :minutes_spent => Tenths(score.minutes - par_minutes)
    :method => score.lost
  }

  @behind_plan = (@behind_plan else 0) + behind
}

// ## For the proofs

spec fn standing_of(standings: Map<Text, Standing>, trainee_id: Text) -> Standing {
  standings.get(trainee_id) else Standing { trainee_id, name: "" }
}

spec fn are_named_by(standings: Map<Text, Standing>, db: State) -> Bool {
  every _, standing in standings { standing.is_named_by(db) }
}

spec fn Standing.adds(self, more: Share, was: Standing) -> Bool {
  @trainee_id == was.trainee_id
    and @started == was.started + more.started
    and @full_credits == was.full_credits + more.full_credits
    and @wasted_minutes == was.wasted_minutes + more.wasted_minutes
    and (@minutes else 0) == (was.minutes else 0) + more.minutes
    and (@over_par else 0) == (was.over_par else 0) + more.over_par
    and (@behind_plan else 0).units == (was.behind_plan else 0).units + more.tenths_behind
    and (@minutes is none) == (was.minutes is none and more.full_credits == 0)
    and (@over_par is none) == (was.over_par is none and more.full_credits == 0)
    and (@behind_plan is none) == (was.behind_plan is none and more.full_credits == 0)
}

proof fn comes_once(standings: [Standing], who: Text) {
  require standings.all_distinct(standing => standing.trainee_id)
  claim standings.count(standing => standing.trainee_id == who) <= 1
}
