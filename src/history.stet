// How the latest buses fared at one stop of a route.
import server/store

const max_passages = 16

// This is assumed until a bus has been timed there.
const default_stop = 10s

// A bus that stays longer was parked, which says nothing about the next one.
const max_stop = 30m

pub type Passage = stopped(Duration) | missed

pub type History { passages: List<Passage> = [] }

pub History is store.Row

pub fn History.new() -> History { History {} }

pub fn History.add(edit self, passage: Passage) {
  if passage is :stopped(time) and time > max_stop { return }
  @passages.push(passage)
  if @passages.size > max_passages { _ = @passages.remove(0) }
}

// The mean time in range, of the buses that made contact.
pub fn History.usual_stop(self) -> Duration {
  var total = 0s, count = 0
  for passage in @passages {
    if passage is :stopped(time) {
      total += time
      count += 1
    }
  }

  if count == 0 { default_stop } else { total / count }
}

// The share of buses that made contact, from 0 to 1.
pub fn History.contact_chance(self) -> F64 {
  if @passages.is_empty() { return 1.0 }
  F64(@passages.count(passage => passage is not :missed)) / F64(@passages.size)
}
