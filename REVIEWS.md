# Reviews

## 2027-01-06, at 18d269d

One small bug. I found no way past the queue, a reclaim or a medical hold, and no way to adopt an
animal before it has had its full open days.

### What I tried
- On the built server: a stranger and the wrong roles, repeated and reused `Idempotency-Key`s, and
  odd JSON, text, dates, zones and searches. Joins at the same time, and handovers that race a
  reclaim and a medical hold, on 39 animals. A kill and a restart, a second server on the same data,
  and data that was cut short, damaged, linked or replaced while in use.
- At its limits: 10,000 dates, 1,000 adopters in a queue, an adopter's 1,000 writes, and a full
  32 MB server, which took 7,248 more medical holds and then restarted.
- On the simulated clock: a midnight that's skipped or put off by an hour, a leap day, a zone that
  turns today back, past days closed under an overdue offer, and a wrong clock that's put right.

### Bug: saving the same settings again makes the set-up day count, and ends a hold a day sooner
Input, all by staff at 01:00 UTC on 2027-03-02:
1. `PUT /shelter` with `{"hold_days": 1, "time_zone": "UTC", "closed_weekdays": []}`.
2. `PUT /shelter/time-zone` with America/Chicago, where it's still 03-01.
3. Rex arrives, and Ann joins his queue. His `release_on` is 03-04.
4. `PUT /shelter` with the settings as they stand: 1 day, America/Chicago and no closed weekdays.

The right answer is still 03-04. No setting changed, and NOTES.md says that "the day on which the
shelter was set up still doesn't count, even if a new zone makes it tomorrow".

The program moved `release_on` to 03-03, and a handover at 06:00 UTC on 03-03 got 200. Without step
4, that gets 409. The set-up day also counts if step 2 is made by `PUT /shelter`. I saw both on the
built server too, going from Pacific/Auckland to UTC.

The harm is small. Rex did have one full open day, but an owner who was told 03-04 comes too late.
It needs a zone that's corrected within hours of setting up.

### For the owner to decide
I tried each of these, and each could hurt someone. None counts as a bug.
1. **After a crash, a data file that's cut short loses writes, and the server starts anyway.** I
   recorded 39 reclaims, killed the server and cut the last 1,000 bytes of records from state.1.
   Seven animals were back in care, and a handover of one got 200. The log mentioned only 144 bytes
   of incomplete lines. After a clean stop, the same cut is refused. A crash alone lost nothing.
   This is how the store works, but README.md says nothing about backups or copying the data.
2. **An adopter's search looks only at descriptions,** though the ticket makes no exception. An
   adopter's `status=reclaimed&q=petrov` lists none where staff's lists the animal. A
   veterinarian's lists it too, though they get 403 for its departure. NOTES.md asks about both.
3. **A full server also refuses reads,** which README.md doesn't say. On a full 32 MB server with
   the longest descriptions, a search that matched them got 503 at the default `limit`. So did
   reading an animal with 99 of the longest reasons. As that depends on the reasons, an adopter can
   tell that they're long, though not what they say.
4. **A new hold length silently takes away a deadline.** Ann had until 02-10. Changing the length
   from 3 days to 2 left her place at `waiting` with no `collect_by`, and a new offer of 1 day gave
   her until 01-07. You've settled that a new offer starts afresh. Should her place say that the
   first was cancelled?

You've accepted these before, and they still happen:
- On a full 32 MB server with 2,000 dates, a longer hold got 503 and a handover then got 200. With
  5,000, so did closing today. A reclaim got 503 with a full queue, or 20 of the longest reasons.
- A mistyped hold length of 300 binds an animal that arrives under it, even once it's put back to 3.
  For the animals already there, putting it back brings the release day forward again.
- The clock is trusted. An animal that arrived while it was three days slow was handed over as soon
  as it was put right. One that arrived while it was a year fast is held for that year.
- Staff may take off an adopter who has an open offer, and hand the animal to the next at once. The
  offer then says `left_queue`, as if she had gone by herself.
- A reclaim is never undone, so one for the wrong animal loses its queue. A reclaim and then a new
  arrival also shed a medical hold without a veterinarian.

## 2027-01-06, a second review, at 84fe396

One small new bug, and the one above reaches further than it says. Neither let an animal be adopted
before it had its full open days, or past a reclaim or a medical hold.

### What I tried
- Callers: odd names in the token settings, 50 replacements of one token at once, an adopter's limit
  over 16 connections, and another adopter's cursor, a stale one and a cut one. The log had no
  token, owner's name, reason or search.
- Data: 20 kills and SIGTERMs under eight writers who retry with their keys. All 23,245 arrivals were
  there once, and every acknowledged reclaim stood. In scenes, a full, a failing and a slow disk.
- Size: 200 animals with full queues, whose lists took milliseconds. Full servers of 32, 64 and
  128 MB, which I restarted and went on using.
- Time: today's date in 598 zones against Python's, the years 0 and 9999, five years of saving the
  settings daily, and changes to the calendar that are late or made under a wrong clock.

### Bug: on a full server, adopters can use up the room that's kept for reclaims and medical holds
Input, on the built server with `STET_MEMORY=64M`:
1. 18 adopters each join the queues of 500 animals.
2. Staff record arrivals with 500-character descriptions until one gets 507, at about 68,000.
3. The adopters in turn give up their places, with a new UUID as each `Idempotency-Key`.
4. After each adopter, send a medical hold for `kennel cough` and a reclaim by `Olga`, with no key.
   Each is for another animal, described as `a dog`, with one adopter waiting.

The right answers are 201 and 200. NOTES.md says that a full server "still takes whatever stops an
adoption". It and README.md except only writes of over about 1 KB, and huge records.

The medical holds got 507 from the sixth adopter on, and the reclaims from the ninth. At the end, so
did closing today and a longer hold. All 9,000 of the adopters' requests got 204. A run with 30
adopters refused reclaims from the eleventh. With no keys in step 3, or at 32 MB, nothing in step 4
was refused. Reclaims alone also used the room up: about 3,200 with keys, or 12,900 without.

The harm is small. It takes thousands of writes on a server that's already full, the refusal is
plain, and each handover that I tried then got 507 too. After a restart, reclaims got 200 again.

### The earlier bug doesn't need a shelter that's just been set up
Set up on 2027-03-01 in UTC, with a hold of 1 day and Tuesdays closed. At 01:00 UTC on Tuesday 06-01,
open every weekday by `PUT /shelter`, and then take steps 2 to 4 of that bug. `release_on` should
stay 06-03, since step 4 changes no setting. It moved to 06-02, and a handover at 05:00:01 UTC that
day got 200. Without step 4, that gets 409. I saw this on the simulated clock.

### For the owner to decide
I tried each of these, and each could hurt someone. None counts as a bug.
1. **Weekdays that are closed while the clock is fast are shown as closed, but still count.** I
   closed weekends while the clock was a year fast, and then put it right. Rex arrived on Friday
   03-05 with a hold of 1 day, and was handed over at 09:00 on Monday, with no open day behind him.
   `GET /shelter` listed Saturday and Sunday as closed. The clock is trusted, but here it was right
   for his whole stay. Saving the settings again on the Friday gave the right day, 03-09.
2. **Correcting forgotten closed weekdays doesn't lengthen the holds that ran over them.** Rex came
   on a Friday with a hold of 2 days. On Monday staff added the weekend that they'd left out, and
   his handover still got 200. NOTES.md leaves the past alone, but nothing in the reply tells staff
   to close those dates one by one.
3. **An adopter can be a no-show on a day that their place had shown as in time.** Ann was first
   given 03-05. Staff closed that day, and her place said 03-06. They undid that, and recorded her
   no-show at 10:00 on 03-06. Only the first date is protected, and a no-show can't be undone.
4. **Lifting a medical hold erases it.** No route then shows that there was one, why, or who lifted
   it. The log has only the attempt, with the veterinarian's name and the ids.
5. **`/healthz` gets 200 while reclaims can't be saved,** with a full disk or in the bug above.
6. **A full 32 MB server can stop answering for a while.** With short descriptions, it dropped
   connections after about 14,000 reclaims with keys, in two runs of three. Once, after a restart,
   a read went unanswered for 60 s. Its log calls 32 MB small, and the same data worked at 64 MB.
   README.md gives no least size.
