// One stray, and the rules for what may happen to it. Only this module can change an Animal.
import time { Date }
import server/store
import ./hold
import ./refusal { Refusal }
import ./shelter { HoldDays, Shelter }

pub type Description = Text where not it.is_blank() and it.char_count() <= 2_000
pub type Name = Text where not it.is_blank() and it.char_count() <= 200

pub data MedicalHold { id: Text, reason: Description, placed_at: Moment, placed_by: Text }

pub type Recipient = owner(Name) | adopter(Text)
pub data Departure { to: Recipient, at: Moment, recorded_by: Text }

pub type Animal {
  pub readonly description: Description,
  pub readonly arrived_on: Date,
  pub readonly hold_days_at_arrival: HoldDays,
  pub readonly zone_changes_at_arrival: Size = 0,
  pub readonly queue: List<Text> = [],                 // adopters' ids, the earliest first
  pub readonly medical_holds: List<MedicalHold> = [],  // those that haven't been lifted
  pub readonly departure: Departure? = none,
  pub readonly no_shows: List<Text> = [],  // the adopters who haven't joined again since one
}
  // Nobody has two places.
  // allow(slow-guard): a queue has at most max_queue adopters
  claim every adopter in @queue { @queue.count(other => other == adopter) == 1 }

  // Whoever adopted it was first in the queue, and it had no medical hold.
  claim if @departure?.to is some(:adopter(adopter)) {
    @queue.first() == adopter and @medical_holds.is_empty()
  }

  // A no-show has no place.
  // allow(slow-guard): each of at most 100 offers makes at most one no-show
  claim every adopter in @no_shows { not @queue.has(adopter) }

  // Once it has left, nothing about it changes.
  claim every method {
    if old @departure is not none { self == old self }
  }

  // Nothing moves the start of its hold.
  claim every method {
    @arrived_on == old @arrived_on
      and @hold_days_at_arrival == old @hold_days_at_arrival
      and @zone_changes_at_arrival == old @zone_changes_at_arrival
  }

pub Animal is store.Row

pub type Status = in_care | reclaimed | adopted

pub fn Animal.status(self) -> Status {
  match @departure?.to {
    none => :in_care
    some(:owner(_)) => :reclaimed
    some(:adopter(_)) => :adopted
  }
}

pub fn Animal.check_in_care(self) {
  match @status() {
    :in_care => {}
    :reclaimed => fail Refusal.reclaimed
    :adopted => fail Refusal.adopted
  }
}

// ## The waiting period

pub fn Animal.arrive(description: Description, shelter: Shelter, today: Date) -> Animal {
  claim result.arrived_on == today and result.hold_days_at_arrival == shelter.hold_days
  claim result.zone_changes_at_arrival == shelter.zone_changes

  Animal {
    description,
    arrived_on: today,
    hold_days_at_arrival: shelter.hold_days,
    zone_changes_at_arrival: shelter.zone_changes,
  }
}

// Shortening the shelter's hold doesn't cut short one that has begun. A new time zone can bring
// midnight forward, so each one adds a day.
fn Animal.hold_days(self, shelter: Shelter) -> hold.OpenDays {
  extra_days = Size.of(shelter.zone_changes - @zone_changes_at_arrival)
    else panic("the count of zone changes never goes down")
  max(@hold_days_at_arrival, shelter.hold_days) + extra_days
}

pub spec fn Animal.has_waited(self, shelter: Shelter, today: Date) -> Bool {
  waited = hold.full_open_days(shelter.calendar, @arrived_on, today)
  extra_days = shelter.zone_changes - @zone_changes_at_arrival
  waited >= @hold_days_at_arrival + extra_days and waited >= shelter.hold_days + extra_days
}

// This isn't stored, since it moves when the calendar, the hold length or the time zone does.
pub fn Animal.release_day(self, shelter: Shelter) -> Date {
  claim every today: Date { (today >= result) == @has_waited(shelter, today) }

  hold.release_day(shelter.calendar, @arrived_on, @hold_days(shelter))
}

// ## The queue

const max_queue = 1_000

// The first place is 1.
pub fn Animal.place_of(self, adopter: Str) -> Int? {
  claim if result is some(place) {
    1 <= place <= @queue.size and @queue[place - 1] == adopter
  } else {
    not @queue.has(adopter)
  }

  (try @queue.find(adopter)) + 1
}

// Someone who is already waiting keeps their place.
pub fn Animal.join(edit self, adopter: Str) {
  claim if old @departure is none and (old @queue).size < 1_000 { succeeds }
  claim if succeeds { @queue.has(adopter) }
  claim self == old self
    or self == Animal {
      ..old self,
      queue: old @queue + [adopter],
      no_shows: (old @no_shows).filter(other => other != adopter),
    }

  @check_in_care()
  if @queue.has(adopter) { return }
  if @queue.size >= max_queue { fail Refusal.queue_full }
  @no_shows.retain(other => other != adopter)
  @queue.push(adopter)
}

pub fn Animal.leave(edit self, adopter: Str) {
  claim succeeds == (old @departure is none and (old @queue).has(adopter))
  claim if succeeds { @queue == (old @queue).filter(other => other != adopter) }

  // The proof of the rule on queues in `State.rules` needs it said this way too.
  claim if succeeds and (old @queue).find(adopter) is some(at) {
    @queue == (old @queue)[..at] + (old @queue)[at + 1..]
  }

  @check_in_care()
  _ = @queue.remove(@queue.find(adopter) else fail Refusal.not_in_queue)
}

// `State.record_no_show` decides whether they are one.
pub fn Animal.leave_as_no_show(edit self, adopter: Str) {
  @leave(adopter)
  @no_shows.push(adopter)
}

// ## Medical holds

const max_medical_holds = 100

pub fn Animal.place_medical_hold(edit self, medical_hold: MedicalHold) {
  claim succeeds == (old @departure is none and (old @medical_holds).size < 100)
  claim if succeeds { @medical_holds == old @medical_holds + [medical_hold] }

  @check_in_care()
  if @medical_holds.size >= max_medical_holds { fail Refusal.too_many_medical_holds }
  @medical_holds.push(medical_hold)
}

// Each is lifted by itself, so a veterinarian can't lift one that they haven't seen.
pub fn Animal.lift_medical_hold(edit self, id: Str) {
  claim succeeds == (old @departure is none and (old @medical_holds).any(other => other.id == id))
  claim if succeeds {
    @medical_holds == (old @medical_holds).filter(other => other.id != id)
  }

  @check_in_care()
  if not @medical_holds.any(other => other.id == id) { fail Refusal.no_such_medical_hold }
  @medical_holds.retain(other => other.id != id)
}

// ## Leaving the shelter

// The queue stays as it was, so that those in it can find out what happened.
pub fn Animal.reclaim(edit self, owner: Name, now: Moment, recorded_by: Str) {
  // Nothing stands in an owner's way while the animal is here.
  claim succeeds == (old @departure is none)
  claim if succeeds { @departure?.to == :owner(owner) } else { self == old self }

  @check_in_care()
  @departure = Departure { to: :owner(owner), at: now, recorded_by }
}

// Fails unless the animal may go to an adopter today.
fn Animal.check_adoptable(self, shelter: Shelter, today: Date) {
  claim succeeds
    == (@departure is none and @has_waited(shelter, today) and @medical_holds.is_empty())

  @check_in_care()
  if not hold.is_over(shelter.calendar, @arrived_on, @hold_days(shelter), today) {
    fail Refusal.stray_hold
  }

  if not @medical_holds.is_empty() { fail Refusal.medical_hold }
}

pub fn Animal.is_adoptable(self, shelter: Shelter, today: Date) -> Bool {
  claim result == (@departure is none and @has_waited(shelter, today) and @medical_holds.is_empty())

  @check_adoptable(shelter, today) catch _ { return false }
  true
}

// Fails unless the animal may go to this adopter today.
pub fn Animal.check_turn(self, adopter: Str, shelter: Shelter, today: Date) {
  @check_adoptable(shelter, today)
  if @queue.first() != adopter { fail Refusal.not_first_in_queue }
}

// Staff name the adopter in front of them, so a queue that has just changed can't put the animal
// down as someone else's.
pub fn Animal.hand_over(edit self, adopter: Str, shelter: Shelter, now: Moment, recorded_by: Str) {
  claim succeeds
    == (old @departure is none
      and (old self).has_waited(shelter, shelter.today(now))
      and (old @medical_holds).is_empty()
      and (old @queue).first() == adopter)
  claim if succeeds { @departure?.to == :adopter(adopter) } else { self == old self }

  // An owner who comes on the day of the arrival, or the day after, always finds their pet here.
  claim if succeeds { time.days_between(@arrived_on, shelter.today(now)) >= 2 }

  @check_turn(adopter, shelter, shelter.today(now))
  @departure = Departure { to: :adopter(adopter), at: now, recorded_by }
}
