// The *catalog* finds shows by their paths, which spares the scheduler's lock.

part of bandwidth

// While its plan is older than the version that's `awaited`, only the scheduler knows which is in
// force.
type Catalog { plan: Frozen<Plan>, awaited: Int = 0 }

pub type Listing { limiter: Notify, id: Tenant, largest_grant: Positive, has_loans: Bool }

pub type Search = found(Listing) | missing | changing

fn look_up(path: Str) -> Listing fails NoSuchShow {
  var answer = Limiter.find(catalog, path)
  if answer is :changing { answer = Limiter.find(scheduler, path) }
  if answer is :found(listing) { listing } else { fail NoSuchShow { path } }
}

// The scheduler answers this too, while a change is under way.
internal fn Part.find(self, _key: Int, path: Str) -> Search {
  if @role is not :catalog(_) { return search(@as_scheduler().plan(), @limiter, path) }
  Catalog { plan, awaited } = @as_catalog()
  if plan.version < awaited { :changing } else { search(plan, @limiter, path) }
}

fn search(plan: Frozen<Plan>, limiter: Notify, path: Str) -> Search {
  id = plan.find_show(path) else return :missing
  :found(Listing {
    limiter,
    id: Tenant { id, born: plan.born(id) },
    largest_grant: plan.largest_grant(id),
    has_loans: plan.allows_late_turns,
  })
}

internal fn Part.await_plan(edit self, _key: Int, version: Int) {
  edit listed = @as_catalog()
  listed.awaited = max(listed.awaited, version)
}

internal fn Part.publish(edit self, _key: Int, plan: Frozen<Plan>) {
  edit listed = @as_catalog()
  if plan.version > listed.plan.version { listed.plan = plan }
}

inline fn Part.as_catalog(self) -> edit Catalog {
  if edit @role is :catalog(found) { found } else { panic("that's not the catalog's key") }
}
