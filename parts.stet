// Divides a limiter into parts that each have a lock.
//
// The scheduler has to be under one lock, since every grant reaches the uplink's bucket. But a lock
// that every core takes for each grant costs ten times as much as the grant, so five other roles
// keep work and crowds away from it. Each of the six has a file in parts/.
//
// A call such as `Limiter.ask(scheduler, …)` runs `Part.ask` on the part with that key, under its
// lock. A panic there would end the process, so a caller's mistake is only reported.

part of bandwidth

const entrance_count = 8

// The runtime has separate locks for at most 128 parts.
const lane_count = 112

// These are the parts' keys.
const first_entrance = lane_count
const catalog = first_entrance + entrance_count
const roster = catalog + 1
const planner = roster + 1
const scheduler = planner + 1

// `limiter` tells this limiter's shows and grants from another's.
pub port type Part { limiter: Notify, role: Role }

type Role =
  | lane(Lane)
  | entrance(Entrance)
  | catalog(Catalog)
  | planner(Planner)
  | roster(Box<Set<UnitId>>)
  | scheduler(Box<Sleepers>)

fn make_parts(plan: Frozen<Plan>) -> List<Part> uses tasks {
  limiter = Notify.new()
  List.filled_by(scheduler + 1, key => Part { limiter, role: role_of(key, plan) })
}

table role_of(key: Int, plan: Frozen<Plan>) -> Role {
  0..bandwidth.lane_count | _ => :lane(Lane { habit: Habit.new() })
  bandwidth.catalog       | _ => :catalog(Catalog { plan })
  bandwidth.planner       | _ => :planner(Planner { latest: plan })
  bandwidth.roster        | _ => :roster(Box.of(Set()))
  bandwidth.scheduler     | _ => :scheduler(Box.of(Sleepers.new(plan)))
  else                        => :entrance(Entrance { gate: Gate.new() })
}
