// Compares a Pool with a slow model of the spec, which keeps a separate record for every ID.

import ./helpers { span }
import ./ids { Range }
import ./pools { Pool, Refusal }

// The pool is 2-13, so that reservations can reach outside it on both sides.
const pool_first = 2
const pool_last = 13
const wait_hours = 2

type SmallId = Int where 0 <= it <= 15
type SmallCount = Int where 1 <= it <= 13
type Hours = Int where 0 <= it <= 3
type Name = web | db | mail

type Step =
  | reserve(SmallId, SmallId)
  | allocate(Name, SmallCount)
  | release(Name)
  | confirm(Name, SmallId)
  | wait(Hours)

// `lease` is the whole range that the ID was handed out in.
data Release { name: Name, lease: Range, hour: Int, is_confirmed: Bool }
type Use = free | reserved | held(Name) | released(Release)
type Model { ids: List<Use> = List.filled(16, Use.free), hour: Int = 0 }

fn Model.is_free(self, id: Int) -> Bool {
  match @ids[id] {
    :free => true
    :reserved | :held(_) => false
    :released(release) => release.is_confirmed and @hour >= release.hour + wait_hours
  }
}

fn Model.held_by(self, name: Name) -> Range? {
  held = ids_in(span(0, 15)).filter(id => @ids[id] == :held(name))
  span(try held.first(), try held.last())
}

fn ids_in(range: Range) -> List<Int> {
  List.filled_by(range.last - range.first + 1, i => range.first + i)
}

fn lowest_run(count: Int, is_usable: fn(Int) -> Bool) -> Range? {
  for first in pool_first..=pool_last - count + 1 {
    run = span(first, first + count - 1)
    if ids_in(run).all(id => is_usable(id)) { return run }
  }

  none
}

fn take_step(edit pool: Pool, edit model: Model, step: Step) {
  now = Moment.epoch() + model.hour * 1h
  match step {
    :reserve(a, b) => {
      range = span(min(a, b), min(max(a, b), min(a, b) + 3))
      if ids_in(range).all(id => model.is_free(id) or model.ids[id] is :reserved) {
        pool.reserve(range, now)
        for id in ids_in(range) { model.ids[id] = :reserved }
      } else {
        expect pool.reserve(range, now) fails :in_use(_)
      }
    }
    :allocate(name, count) => if model.held_by(name) is not none {
      expect pool.allocate(name.name, count, now) fails :already_holds(_)
    } else if lowest_run(count, id => model.is_free(id)) is some(run) {
      expect pool.allocate(name.name, count, now) == run
      for id in ids_in(run) { model.ids[id] = :held(name) }
    } else if lowest_run(count, id => model.ids[id] is :free | :released(_)) is not none {
      expect pool.allocate(name.name, count, now) fails :room_is_quarantined
    } else {
      expect pool.allocate(name.name, count, now) fails :no_room
    }
    :release(name) => if model.held_by(name) is some(lease) {
      expect pool.release(name.name, now) == lease
      release = Release { name, lease, hour: model.hour, is_confirmed: false }
      for id in ids_in(lease) { model.ids[id] = :released(release) }
    } else {
      expect pool.release(name.name, now) fails :holds_nothing
    }
    :confirm(name, id) => confirm(edit pool, edit model, name, id)
    :wait(hours) => model.hour += hours
  }
}

// Confirms the range that an ID was released in, or else tries to confirm just that ID.
fn confirm(edit pool: Pool, edit model: Model, name: Name, id: SmallId) {
  :released(release) = copy model.ids[id] else {
    expect pool.confirm(name.name, span(id, id)) fails :not_in_quarantine
    return
  }

  // Once a quarantine has ended, the spec doesn't say whether it can be confirmed again.
  if model.is_free(id) { return }

  if release.name != name {
    expect pool.confirm(name.name, release.lease) fails :not_in_quarantine
  }

  pool.confirm(release.name.name, release.lease)
  for each_id in ids_in(release.lease) {
    model.ids[each_id] = :released(Release { ..release, is_confirmed: true })
  }
}

test "a pool agrees with a record of every ID" (steps: List<Step>) {
  var pool = Pool.new(span(pool_first, pool_last), wait_hours * 1h), model = Model {}
  for step in steps {
    take_step(edit pool, edit model, step)

    free = pool.free_ranges(Moment.epoch() + model.hour * 1h)
    expect free.flat_map(gap => ids_in(gap))
      == ids_in(span(pool_first, pool_last)).filter(id => model.is_free(id))
    for i in 1..free.size { expect free[i - 1].last + 1 < free[i].first }
    for name in Name.all { expect pool.range_of(name.name) == model.held_by(name) }
  }
}
