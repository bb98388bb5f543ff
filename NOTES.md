# Notes

## Open questions
SPEC.md leaves these open. Where one answer could let an animal go early, the other was chosen.

- **Does a new hold length apply to animals that are already here?** A longer one does, and a
  shorter one doesn't: an animal waits for the longer of today's length and that at its arrival.
- **May an arrival be recorded late, with an earlier date?** No. The hold starts when it's recorded.
- **May staff correct the calendar for a day that has begun?** They may close it, which lengthens
  the holds that ran over it. They may not open it, even if they closed it by mistake.
- **Does a medical hold stop an owner's reclaim?** No. SPEC.md says only that it blocks adoption.
- **What if the first adopter never comes?** Staff may take anyone off a queue, or the animal would
  be stuck. Nobody's place expires by itself.

## Rules that must always hold
1. Nobody adopts my lost pet before its hold is over. Only full open days count: never the day it
   arrived, a closed day, or a day that hasn't ended.
2. If my reclaim is recorded before a handover, I get my pet back, whoever is in the queue.
3. An animal goes to the earliest adopter still waiting. Nobody who joined after me gets ahead.
4. An animal leaves once, with one person, and that record never changes.
5. An animal on a medical hold isn't adopted, and only a veterinarian lifts that hold, however much
   time has passed.
6. Other adopters can't see who I am, or give up my place.
