// Something that the owner changes now and then, such as the dial or a thermometer's shelf.
import json { Json }
import ./wall_clock { Time }

pub data Change<T> { at: Time, to: T }
pub Change<T: Json> is Json

// There's always a first value, so no reading is ever left without a shelf or a setting.
pub type History<T> { pub first: T, pub readonly changes: List<Change<T>> }
  // allow(slow-guard): the changes are noted by hand, so there are few of them.
  claim every later in 0..@changes.size {
    every earlier in 0..later { @changes[earlier].at < @changes[later].at }
  }

pub History<T: Json> is Json

pub fn History.new<T>(take first: T) -> History<T> { History { first, changes: [] } }

// A change takes effect at the very time that it's noted for.
pub fn History.value_at<T: Copy + Equal>(self, time: Time) -> T {
  claim if @changes.all(change => time < change.at) { result == @first }
  claim every i, change in @changes {
    if change.at <= time and (i + 1 == @changes.size or time < @changes[i + 1].at) {
      result == change.to
    }
  }

  latest = @changes.find_last_where(change => change.at <= time) else return @first
  @changes[latest].to
}

// When the value that it has at this time gives way to a different one, if it ever does.
pub fn History.held_until<T: Copy + Equal>(self, time: Time) -> Time? {
  claim every later: Time {
    if time <= later and (result is not some(end) or later < end) {
      @value_at(later) == @value_at(time)
    }
  }

  claim if result is some(end) { time < end and @value_at(end) != @value_at(time) }

  held = @value_at(time)
  @changes.first_where(change => change.at > time and change.to != held)?.at
}

pub fn History.has_change_at(self, time: Time) -> Bool { @changes.any(change => change.at == time) }

// Changes can be added in any order. Returns false if there's already one at that time.
pub fn History.add<T: Copy + Equal>(edit self, time: Time, take to: T) -> ignorable Bool {
  from to

  claim result == every change in old @changes { change.at != time }
  claim @first == old @first
  claim if result {
    is_permutation(@changes, old @changes + [Change { at: time, to }])
  } else {
    @changes == old @changes
  }

  if @has_change_at(time) { return false }
  position = @changes.find_where(change => change.at > time) else @changes.size
  @changes.insert(position, Change { at: time, to })
  true
}

pub fn History.remove<T: Copy + Equal>(edit self, time: Time) {
  claim @first == old @first
  claim @changes == (old @changes).filter(change => change.at != time)

  position = @changes.find_where(change => change.at == time) else return
  _ = @changes.remove(position)
}
