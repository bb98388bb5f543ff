# Reviews

## 2027-01-06, at 18d269d

One small bug. I found no way past the queue, a reclaim or a medical hold, and no way to adopt an
animal before it has had its full open days.

### What I tried
- On the built server: a stranger and the wrong roles, repeated and reused `Idempotency-Key`s, and
  odd JSON, text, dates, zones and searches. Joins at the same time, and handovers that race a
  reclaim and a medical hold, on 39 animals. A kill and a restart, a second server on the same data,
  and data that was cut short, damaged, linked or replaced while in use.
- At its limits: 10,000 dates, 1,000 adopters in a queue, an adopter's 1,000 writes, and a full
  32 MB server, which took 7,248 more medical holds and then restarted.
- On the simulated clock: a midnight that's skipped or put off by an hour, a leap day, a zone that
  turns today back, past days closed under an overdue offer, and a wrong clock that's put right.

### Bug: saving the same settings again makes the set-up day count, and ends a hold a day sooner
Input, all by staff at 01:00 UTC on 2027-03-02:
1. `PUT /shelter` with `{"hold_days": 1, "time_zone": "UTC", "closed_weekdays": []}`.
2. `PUT /shelter/time-zone` with America/Chicago, where it's still 03-01.
3. Rex arrives, and Ann joins his queue. His `release_on` is 03-04.
4. `PUT /shelter` with the settings as they stand: 1 day, America/Chicago and no closed weekdays.

The right answer is still 03-04. No setting changed, and NOTES.md says that "the day on which the
shelter was set up still doesn't count, even if a new zone makes it tomorrow".

The program moved `release_on` to 03-03, and a handover at 06:00 UTC on 03-03 got 200. Without step
4, that gets 409. The set-up day also counts if step 2 is made by `PUT /shelter`. I saw both on the
built server too, going from Pacific/Auckland to UTC.

The harm is small. Rex did have one full open day, but an owner who was told 03-04 comes too late.
It needs a zone that's corrected within hours of setting up.

### For the owner to decide
I tried each of these, and each could hurt someone. None counts as a bug.
1. **After a crash, a data file that's cut short loses writes, and the server starts anyway.** I
   recorded 39 reclaims, killed the server and cut the last 1,000 bytes of records from state.1.
   Seven animals were back in care, and a handover of one got 200. The log mentioned only 144 bytes
   of incomplete lines. After a clean stop, the same cut is refused. A crash alone lost nothing.
   This is how the store works, but README.md says nothing about backups or copying the data.
2. **An adopter's search looks only at descriptions,** though the ticket makes no exception. An
   adopter's `status=reclaimed&q=petrov` lists none where staff's lists the animal. A
   veterinarian's lists it too, though they get 403 for its departure. NOTES.md asks about both.
3. **A full server also refuses reads,** which README.md doesn't say. On a full 32 MB server with
   the longest descriptions, a search that matched them got 503 at the default `limit`. So did
   reading an animal with 99 of the longest reasons. As that depends on the reasons, an adopter can
   tell that they're long, though not what they say.
4. **A new hold length silently takes away a deadline.** Ann had until 02-10. Changing the length
   from 3 days to 2 left her place at `waiting` with no `collect_by`, and a new offer of 1 day gave
   her until 01-07. You've settled that a new offer starts afresh. Should her place say that the
   first was cancelled?

You've accepted these before, and they still happen:
- On a full 32 MB server with 2,000 dates, a longer hold got 503 and a handover then got 200. With
  5,000, so did closing today. A reclaim got 503 with a full queue, or 20 of the longest reasons.
- A mistyped hold length of 300 binds an animal that arrives under it, even once it's put back to 3.
  For the animals already there, putting it back brings the release day forward again.
- The clock is trusted. An animal that arrived while it was three days slow was handed over as soon
  as it was put right. One that arrived while it was a year fast is held for that year.
- Staff may take off an adopter who has an open offer, and hand the animal to the next at once. The
  offer then says `left_queue`, as if she had gone by herself.
- A reclaim is never undone, so one for the wrong animal loses its queue. A reclaim and then a new
  arrival also shed a medical hold without a veterinarian.
