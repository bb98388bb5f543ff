# Notes

## Rules that must always hold
1. Nobody adopts my lost pet before its hold is over, even with an offer. Only full open days count:
   never the day it arrived, a closed day, or a day that hasn't ended.
2. While my pet is there, I can reclaim it, whatever holds or offers it has, and however many
   adopters leave their queues. If my reclaim is recorded before a handover, I get my pet back,
   whoever is in the queue.
3. An animal goes to the earliest adopter still waiting. Nobody who joined after me gets ahead, even
   with an offer.
4. An animal leaves once, with one person, and that record never changes.
5. An animal on a medical hold isn't adopted, and only a veterinarian lifts that hold, however much
   time has passed.
6. Other adopters can't give up my place, or see who I am, my offer or my deadline.
7. No adopter learns an owner's name, or why an animal is on a medical hold.
8. A closed day is never opened if it's today or earlier in the shelter's time zone.
9. Each change of time zone while my pet is in care adds an open day to its hold, and never makes
   that hold end at an earlier moment.
10. I'm never recorded as a no-show until the date that I was first given has ended, and I've had
    all my full open days to collect.
11. When I ring about my lost pet, a search of the animals in care never misses one whose
    description has all my words. With no words, a list has every animal of its status. A search
    changes nothing.
12. My pet is never handed over while the saved date is over two days after today.
13. Unless the clock has gone back, saving the same settings again never ends my pet's hold sooner.

## Other rules
SPEC.md and README.md give the rest, and README.md says what the saved date is.

### Holds and the calendar
- An animal waits for the longer of today's hold length and that at its arrival.
- A day is either open or closed. Staff should enter a half day as closed. Closing a day that has
  begun lengthens the holds that ran over it.
- New closed weekdays apply from tomorrow. If they close today's weekday, today doesn't count
  either, and is listed as closed. A date that staff have set overrides the weekdays, until they
  undo it.

### The saved date
- `clock_went_back` comes after every other refusal, and doesn't show in `adoptable` or the list of
  pickups. `PUT /shelter` then makes today the saved date.
- While the saved date is one or two days after today, `PUT /shelter` leaves it as it is. It opens
  no day up to that date, but still closes those, from today on, whose weekday it closes. Staff may
  still open one by date, if it's after today.
- In both cases, a `PUT /shelter` goes by today in the zone that it sends.

### Time zones
- A new zone applies at once, so it can turn today's date back or forward. No date that's on record
  moves, so the day on which the shelter was set up never counts, even if it becomes tomorrow.
- A change adds its open day even to a hold that was over, and even if it's a change back. Later
  arrivals get none. Sending the zone that's already set changes nothing, but another name for it,
  such as Etc/UTC for UTC, is a change.
- While an animal is in care, only `PUT /shelter/time-zone` changes the zone. Its 20 hours go by the
  two zones' clocks at that moment, and staff can go further by way of UTC.

### Queues and offers
- Adopters may join a queue during either kind of hold. Joining again keeps a place, and someone who
  left and comes back goes to the end. Staff may take anyone off, even with an offer open.
- An offer is refused wherever a handover to that adopter would be, with the same code. After that
  come `already_offered`, if the animal has an open offer, and `too_many_offers`.
- Only days after an offer, and not before the animal's `release_on`, count toward it. It's overdue
  from the shelter's midnight at the end of `collect_by`.
- An offer is `open` until the first of these, and then never changes: `collected` by the handover,
  `no_show`, `left_queue` if the adopter gives up their place or is taken off, or `cancelled` by a
  reclaim, a medical hold or any change of the hold length or time zone. After a cancellation the
  adopter keeps their place. A new offer starts afresh, and may end before the cancelled one would
  have.
- An offer that has ended shows the `collect_by` first given, but a no-show shows the one missed.
- A no-show's refusals are, in order, `reclaimed` or `adopted`, `no_offer` and `not_overdue`.
- After a no-show, a place has the status `no_show`, even once the animal has left, until the
  adopter joins again. They have no place to give up meanwhile.
- Every page of pickups but the last is full.

### Medical holds and departures
- An animal may have several medical holds, and each is lifted by itself. The waiting period runs on
  meanwhile.
- An animal that comes back to the shelter is a new arrival, with a new hold and an empty queue.

### Search
- `q` is split into words at its spaces, and at nothing else. A word may be part of a longer one. A
  to Z match in either case, and any other character only itself.
- Only the animals that are found count toward `limit`.
- A `q` that's too long gets 400, even if it's all spaces. A shorter one that's empty or only spaces
  is the same as none.

### Limits
- A hold is 1 to 365 days, and a week has an open day. The calendar lists up to 10,000 dates, and
  then refuses any change that would list another.
- An animal has up to 1,000 adopters waiting, 100 medical holds at once and 100 offers in all. A
  name has up to 200 characters, and a description or a reason 2,000.
- An adopter may ask to join or leave a queue 1,000 times in 24 hours, and then gets 429. They can
  still check their places. A restart begins the count again.
- While memory is short, the reserve takes up to about 1 KB from one write. The refusal of a larger
  one says that nothing was recorded, and that the animal may still be handed over.
- A removal from a queue is then refused for its `Idempotency-Key` only if it would otherwise
  succeed. No request to leave that has a key counts toward an adopter's 1,000 meanwhile.
