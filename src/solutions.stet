// An exercise's break, with the best plan for finding it and its par. Cards and reviews are worked
// out from this.
import server/backend { User }
import ./access
import ./par { Plan }
import ./state { Exercise, State }

pub data Solution { broken: Size, plan: Plan, par_minutes: Int }

pub fn find(db: State, user: User, id: Str, saved: Exercise) -> Solution? {
  proved require db.exercises.row(id) == saved

  // Par and the plan give away the break, so they're only for someone who may know it.
  claim result?.broken == access.broken_stretch(db, user, id)

  broken = try access.broken_stretch(db, user, id)
  plan = par.best_plan(saved.points)
  Solution { broken, par_minutes: plan.minutes(broken), plan }
}
