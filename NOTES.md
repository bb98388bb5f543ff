# Notes

## Rules that must always hold
1. Nobody adopts my lost pet before its hold is over, even with an offer. Only full open days count:
   never the day it arrived, a closed day, or a day that hasn't ended.
2. While my pet is there, I can reclaim it, whatever holds or offers it has, and however many
   adopters leave their queues. If my reclaim is recorded before a handover, I get my pet back,
   whoever is in the queue.
3. An animal goes to the earliest adopter still waiting. Nobody who joined after me gets ahead, even
   with an offer.
4. An animal leaves once, with one person, and that record never changes.
5. An animal on a medical hold isn't adopted, and only a veterinarian lifts that hold, however much
   time has passed.
6. Other adopters can't give up my place, or see who I am, my offer or my deadline.
7. No adopter learns an owner's name, or why an animal is on a medical hold.
8. A closed day is never opened if it's today or earlier in the shelter's time zone.
9. Each change of time zone while my pet is in care adds an open day to its hold, and never makes
   that hold end at an earlier moment.
10. I'm never recorded as a no-show until the date that I was first given has ended, and I've had
    all my full open days to collect.
11. When I ring about my lost pet, a search of the animals in care never misses one whose
    description has all my words. With no words, a list has every animal of its status. A search
    changes nothing.
12. My pet is never handed over while the saved date is over two days after today.
13. Unless the clock has gone back, saving the same settings again never ends my pet's hold sooner.

## Other rules
- A hold starts when the arrival is recorded. The machine's clock is trusted, and no arrival is
  backdated.
- An animal waits for the longer of today's hold length and that at its arrival.
- A hold ends at midnight, in the shelter's time zone, after its last counted day. A handover may be
  recorded from then on, even on a closed day.
- A day is either open or closed. Staff should enter a half day as closed.
- A day that has begun may be closed, which lengthens the holds that ran over it. It may not be
  opened, even if it was closed by mistake.
- New closed weekdays apply from tomorrow, and leave the past alone. If they close today's weekday,
  today doesn't count either, and is listed as closed. A date that staff have set overrides the
  weekdays, until they undo it.
- The saved date is the latest date, as the shelter then had it, on which `PUT /shelter` succeeded.
- While the saved date is over two days after today, a handover, an offer or a no-show that would
  otherwise succeed gets 409 `clock_went_back`. That doesn't show in `adoptable` or the list of
  pickups. `PUT /shelter` then makes today the saved date, and its weekdays apply from tomorrow.
- While the saved date is one or two days after today, `PUT /shelter` leaves it as it is, and opens
  no day up to and including it. It still closes those, from today on, whose weekday it closes. Staff
  may still open one by date, if it's after today. In both of these rules, a `PUT /shelter` goes by
  today in the zone that it sends.
- A new time zone applies at once, so it can turn today's date back or forward. Arrival dates,
  queues, medical holds and the calendar stay as they are. So the day on which the shelter was set
  up still doesn't count, even if a new zone makes it tomorrow.
- Each change of zone adds one open day for each animal then in care, on top of its hold length.
  That's so even if its hold was over, and even for a change back. Later arrivals get none. Sending
  the zone that's already set changes nothing, but another name for it, such as Etc/UTC for UTC, is
  a change.
- While an animal is in care, only `PUT /shelter/time-zone` changes the zone, and only to one whose
  clocks are then at most 20 hours from the shelter's. Staff can go further by way of UTC.
- Adopters may join a queue during either kind of hold. Joining again keeps a place, and someone who
  left and comes back goes to the end.
- Staff may take anyone off a queue, even with an offer open. No place or offer expires by itself: a
  late adopter may still collect, and a handover needs no offer.
- An offer is refused wherever a handover to that adopter would be, with the same code. After that
  come `already_offered`, if the animal has an open offer, and `too_many_offers`.
- An offer gives 1 to 30 full open days. Only days after the offer, and not before the animal's
  `release_on`, count. `collect_by` is the last of them. It follows the calendar, but is never
  earlier than the date first given. The offer is overdue from the shelter's midnight at its end.
- An offer is `open` until the first of these, and then never changes: `collected` by the handover,
  `no_show`, `left_queue` if the adopter gives up their place or is taken off, or `cancelled` by a
  reclaim, a medical hold or any change of the hold length or time zone. After a cancellation the
  adopter keeps their place, and staff may offer again. Each offer has its own first date, so a new
  one starts afresh, and may end before the cancelled one would have.
- An offer that has ended shows the `collect_by` first given, but a no-show shows the one missed.
- A no-show takes an overdue adopter off the queue. Its refusals are, in order, `reclaimed` or
  `adopted`, `no_offer` and `not_overdue`.
- A place shows `collect_by` only while that adopter has the open offer. After a no-show it has the
  status `no_show`, even once the animal has left, until they join again at the back. They have no
  place to give up meanwhile.
- The list of pickups has each adoptable animal that someone is waiting for. Every page but the last
  is full.
- A search's `q` is split into words at its spaces, and at nothing else. An animal is found if each
  word lies within its description, the reason of a medical hold that hasn't been lifted, or the
  name of the owner who reclaimed it. Staff and veterinarians search all three, but for an adopter
  only the description counts. A word may be part of a longer one. A to Z match in either case, and
  any other character only itself.
- A search narrows the list that `status` chooses, and only the animals found count toward `limit`.
  A `q` of over 100 characters gets 400, even if they're all spaces. A shorter one that's empty or
  only spaces is the same as none.
- Staff or a veterinarian may place a medical hold. An animal may have several, and each is lifted
  by itself. The waiting period runs on meanwhile.
- Adopters see that an animal is on a medical hold, and how many are waiting for it.
- A departure shows whether a medical hold stood when the animal left.
- A reclaim or a handover is never undone.
- An animal that comes back to the shelter is a new arrival, with a new hold and an empty queue.
- Limits: a hold is 1 to 365 days, and a week has an open day. The calendar lists up to 10,000
  dates, and then refuses any change that would list another. An animal has up to 1,000 adopters
  waiting, 100 medical holds at once and 100 offers in all. A name has up to 200 characters, and a
  description or a reason 2,000.
- An adopter may ask to join or leave a queue 1,000 times in 24 hours, and then gets 429. They can
  still check their places. A restart begins the count again.
- When the server is too short of memory to take new records, it still takes whatever stops an
  adoption: a reclaim, a medical hold, or a change to the calendar, the hold length or the time
  zone. One that adds over about 1 KB still gets 507 `memory`. Its message says that nothing was
  recorded, that the animal may still be handed over, and how to send it again in a shorter form.
  Open offers make no difference to what it takes. README.md gives the limit on huge records.
- While memory is short, giving up a place or taking someone off a queue gets 507 `memory` if it has
  a new `Idempotency-Key` and would otherwise succeed. Nothing changes, and it works without the
  key. An adopter's request to leave that has a key doesn't count toward their 1,000 meanwhile.
- Thousands of reclaims or medical holds can use up the room that's kept for them, and then get 507
  too. `/healthz` doesn't show that. README.md gives the numbers, and the limit on writes at once.
