# Notes

## Open questions
SPEC.md leaves these open. Each has the answer that was built.

- **Does a new hold length apply to animals that are already here?** An animal waits for the longer
  of today's length and that at its arrival. So going from 3 days to 7 and back to 3 brings forward
  a release day that an owner may have been told. Keeping the longest would prevent that, but a
  mistyped 30 would then bind every animal here, as it now binds those that arrive under it.
- **May staff correct the time zone while animals are in care?** No. If a Chicago shelter enters
  UTC, its holds end at 6 or 7 pm on their last day, and it can't put that right until it's empty.
  The alternative is to allow the change, and add a day to the holds that are running.
- **What if the machine's clock is wrong?** It's trusted. An animal that's recorded while the clock
  is three days slow has served three days once it's put right. The server could refuse a write
  that's dated before an earlier one, but a clock that had once been fast would then lock it.
- **May an arrival be recorded late, with an earlier date?** No. The hold starts when it's recorded.
- **May staff correct the calendar for a day that has begun?** They may close it, which lengthens
  the holds that ran over it. They may not open it, even if they closed it by mistake.
- **Does a medical hold stop an owner's reclaim?** No. SPEC.md says only that it blocks adoption.
  Its reply doesn't mention the hold, even for a quarantine. Staff could also shed a hold by
  recording a false reclaim and then a new arrival, which starts the waiting period again.
- **May a reclaim or a handover be undone, if it names the wrong animal?** No. Staff have to record
  a new arrival, so its queue is lost.
- **What if the first adopter never comes?** Staff may take anyone off a queue, or the animal would
  be stuck. Nobody's place expires by itself.

## Rules that must always hold
1. Nobody adopts my lost pet before its hold is over. Only full open days count: never the day it
   arrived, a closed day, or a day that hasn't ended.
2. If my reclaim is recorded before a handover, I get my pet back, whoever is in the queue.
3. An animal goes to the earliest adopter still waiting. Nobody who joined after me gets ahead.
4. An animal leaves once, with one person, and that record never changes.
5. An animal on a medical hold isn't adopted, and only a veterinarian lifts that hold, however much
   time has passed.
6. Other adopters can't see who I am, or give up my place.
7. No adopter learns an owner's name, or why an animal is on a medical hold.
8. A closed day is never opened if it's today or earlier in the shelter's time zone, and that zone
   doesn't change while any animal is in care.

## Other rules
- A hold ends at midnight, in the shelter's time zone, after its last counted day. A handover may be
  recorded from then on, even on a closed day.
- A day is either open or closed. Staff should enter a half day as closed.
- New closed weekdays apply from tomorrow, and leave the past alone. If they close today's weekday,
  today doesn't count either, and is listed as closed. A date that staff have set overrides the
  weekdays, until they undo it.
- A new time zone applies at once, so it can turn today's date back or forward.
- Adopters may join a queue during either kind of hold. Joining again keeps a place, and someone who
  left and comes back goes to the end.
- Staff or a veterinarian may place a medical hold. An animal may have several, and each is lifted
  by itself. The waiting period runs on meanwhile.
- Adopters see that an animal is on a medical hold, and how many are waiting for it.
- An animal that comes back to the shelter is a new arrival, with a new hold and an empty queue.
- Limits: a hold is 1 to 365 days, and a week has an open day. The calendar lists up to 10,000
  dates, and then refuses any change that would list another. An animal has up to 1,000 adopters
  waiting and 100 medical holds. A name has up to 200 characters, and a description or a reason
  2,000.
- An adopter may ask to join or leave a queue 1,000 times in 24 hours, and then gets 429. They can
  still check their places. A restart begins the count again.
- When the server is too short of memory to take new records, it still takes whatever stops an
  adoption: a reclaim, a medical hold, or a change to the calendar or the hold length. One that adds
  over about 1 KB still gets 507. Send it again without an `Idempotency-Key`, and with a reason of
  at most 200 characters. On a small server, even that fails for a record near its limits, such as
  an animal with 99 of the longest reasons or a calendar of 10,000 dates.
