// Why the search for a place's first holder never passes one.

part of strides

// How many times `other` was added to `before`.
spec fn times_added(after: Skip, before: Skip, other: Skip) -> Int {
  opaque
  (before.offset.value() - after.offset.value()) / max(other.offset.value(), 1)
}

spec fn is_reduced(after: Skip, before: Skip, other: Skip, bound: Int) -> Bool {
  times = times_added(after, before, other)
  times >= 0
    and after.workers.value() == before.workers.value() + times * other.workers.value()
    and after.offset.value() == before.offset.value() - times * other.offset.value()
    and gets_below(before.offset.value(), bound, other.offset.value(), times)
}

// A number of skips of each kind.
spec data Route { downs: Int, ups: Int } where downs >= 0 and ups >= 0

spec fn Route.leads(self, here: Skip, down: Skip, up: Skip, worker: Int, offset: Int) -> Bool {
  opaque
  worker == here.workers.value() + @downs * down.workers.value() + @ups * up.workers.value()
    and offset == here.offset.value() - @downs * down.offset.value() + @ups * up.offset.value()
}

spec fn can_reach(here: Skip, down: Skip, up: Skip, worker: Int, offset: Int) -> Bool {
  opaque
  any route: Route { route.leads(here, down, up, worker, offset) }
}

proof fn reaches_by(route: Route, here: Skip, down: Skip, up: Skip, worker: Int, offset: Int) {
  require route.leads(here, down, up, worker, offset)
  claim can_reach(here, down, up, worker, offset)
}

spec fn Search.is_whole(self, places: Int) -> Bool {
  opaque
  places % @period == 0
}

proof fn wholes_add(search: Search, a: Int, b: Int, times: Int, sum: Int) {
  require search.is_whole(a), search.is_whole(b), sum == a + times * b
  claim search.is_whole(sum)
}

// The three offsets are true ones, and every holder is still ahead.
spec fn Search.is_at(self, here: Skip, down: Skip, up: Skip) -> Bool {
  here.offset.value() < @period
    and @is_whole(here.workers.value() * @stride + here.offset.value() - @place)
    and @is_whole(down.workers.value() * @stride - down.offset.value())
    and @is_whole(up.workers.value() * @stride + up.offset.value())
    and every worker: Steps {
      if @is_holder(worker.count) {
        can_reach(here, down, up, worker.count, @offset(worker.count))
      }
    }
}

proof fn search_begins(search: Search, here: Skip, down: Skip, up: Skip) {
  require here.workers.value() == 0, here.offset.value() == search.place % search.period
  require down.workers.value() == 1, down.offset.value() == search.stride + search.period
  require up.workers.value() == 0, up.offset.value() == search.period
  claim search.is_at(here, down, up)

  prove every worker: Steps {
    can_reach(here, down, up, worker.count, search.offset(worker.count))
  } by {
    (k, period) = (worker.count, search.period)
    turns = (search.place - k * search.stride).floor_div(period)
    prove search.offset(k) == search.place - k * search.stride - turns * period
    prove turns <= search.place / period
    route = Route { downs: k, ups: k + search.place / period - turns }
    reaches_by(route, here, down, up, k, search.offset(k))
  }
}

// With too few skips down, the offset would still be too large.
proof fn here_moves_on(search: Search, here: Skip, down: Skip, up: Skip, next: Skip) {
  require search.is_at(here, down, up)
  require is_reduced(next, here, down, max(search.length, down.offset.value()))
  claim search.is_at(next, down, up)

  times = times_added(next, here, down)

  // The new offset is still a true one.
  wholes_add(
    search,
    here.workers.value() * search.stride + here.offset.value() - search.place,
    down.workers.value() * search.stride - down.offset.value(),
    times,
    next.workers.value() * search.stride + next.offset.value() - search.place,
  )

  prove every worker: Steps {
    if search.is_holder(worker.count) {
      can_reach(next, down, up, worker.count, search.offset(worker.count))
    }
  } by {
    (k, offset) = (worker.count, search.offset(worker.count))
    prove every route: Route {
      if route.leads(here, down, up, k, offset) { can_reach(next, down, up, k, offset) }
    } by {
      if route.downs < times { mul_monotonic(route.downs, times - 1, down.offset.value()) }
      reaches_by(Route { ..route, downs: route.downs - times }, next, down, up, k, offset)
    }
  }
}

// Each skip up has to be undone by that many skips down.
proof fn up_gets_finer(search: Search, here: Skip, down: Skip, up: Skip, next: Skip) {
  require search.is_at(here, down, up), here.offset.value() >= search.length
  require is_reduced(next, up, down, down.offset.value())
  claim search.is_at(here, down, next)

  times = times_added(next, up, down)

  // The new offset is still a true one.
  wholes_add(
    search,
    up.workers.value() * search.stride + up.offset.value(),
    down.workers.value() * search.stride - down.offset.value(),
    times,
    next.workers.value() * search.stride + next.offset.value(),
  )

  prove every worker: Steps {
    if search.is_holder(worker.count) {
      can_reach(here, down, next, worker.count, search.offset(worker.count))
    }
  } by {
    (k, offset) = (worker.count, search.offset(worker.count))
    prove every route: Route {
      if route.leads(here, down, up, k, offset) { can_reach(here, down, next, k, offset) }
    } by {
      downs = route.downs - times * route.ups
      prove offset
        == here.offset.value() - downs * down.offset.value() + route.ups * next.offset.value()
      reaches_by(Route { ..route, downs }, here, down, next, k, offset)
    }
  }
}

// Each skip down needs that many skips up, or the offset would go past 0.
proof fn down_gets_finer(search: Search, here: Skip, down: Skip, up: Skip, next: Skip) {
  require search.is_at(here, down, up)
  require is_reduced(next, down, up, max(here.offset.value(), up.offset.value()) + 1)
  claim search.is_at(here, next, up)

  times = times_added(next, down, up)

  // The new offset is still a true one.
  wholes_add(
    search,
    down.workers.value() * search.stride - down.offset.value(),
    up.workers.value() * search.stride + up.offset.value(),
    times,
    next.workers.value() * search.stride - next.offset.value(),
  )

  prove every worker: Steps {
    if search.is_holder(worker.count) {
      can_reach(here, next, up, worker.count, search.offset(worker.count))
    }
  } by {
    (k, offset) = (worker.count, search.offset(worker.count))
    prove every route: Route {
      if route.leads(here, down, up, k, offset) { can_reach(here, next, up, k, offset) }
    } by {
      ups = route.ups - times * route.downs
      prove offset
        == here.offset.value() - route.downs * next.offset.value() + ups * up.offset.value()
      if ups < 0 { prove times >= 1 and route.downs >= 1 }

      reaches_by(Route { ..route, ups }, here, next, up, k, offset)
    }
  }
}

// No holder comes before `here`. If no skip can raise the offset, and the other overshoots, it's
// the only one that's left to try.
proof fn search_ends(search: Search, here: Skip, down: Skip, up: Skip) {
  require search.is_at(here, down, up)

  spec is_stuck =
    up.offset.value() == 0 and search.length <= here.offset.value() < down.offset.value()
  claim search.offset(here.workers.value()) == here.offset.value()
  claim every worker: Steps {
    if search.is_holder(worker.count) { here.workers.value() <= worker.count and not is_stuck }
  } by {
    prove every route: Route {
      if route.leads(here, down, up, worker.count, search.offset(worker.count)) {
        here.workers.value() <= worker.count and not is_stuck
      }
    }
  }
}

// A worker is at the place after as many steps as its offset, and every period after that.
internal proof fn offset_counts_steps(search: Search, worker: Int, steps: Int) {
  require worker >= 0, steps >= 0
  claim ((worker * search.stride + steps - search.place) % search.period == 0)
    == (steps % search.period == search.offset(worker))
}
