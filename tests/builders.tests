// Short ways to write the tasks, checks and links that the tests plan.

import dofirst { Chance, Check, DueTask, Importance, Link, Time, WeightedTask }

pub fn weighted(duration: Time, importance: Importance) -> WeightedTask {
  WeightedTask { duration, importance }
}

pub fn due(duration: Time, deadline: Int) -> DueTask { DueTask { duration, deadline } }

pub fn check(duration: Time, times: Int, out_of: Int) -> Check {
  Check { duration, rejects: Chance { times, out_of } }
}

pub fn links_of(pairs: [(Int, Int)]) -> List<Link> {
  pairs.map(((first, second)) => Link { first, second })
}
