# Reviews

## 2027-01-09, after rebooking (5fabe0c)

I found one small bug, and none in rebooking, the money or the saved data.

### Bug: a flight that leaves a minute earlier wins every tie, in trials and on the day

**Input.** In a new game, BB publishes 06:01 from Athens to Naxos at €90, and 12:00 back at €1,000, every
day. A trial of `{"planes": []}` sells 12, 6, 7, 10, 18, 12 and 14 seats on its 06:01, so it's never full.
AA then tries the same week, with 06:00 in place of 06:01.

**Right answer.** AA sells nothing, or next to nothing. The fares and flight times are the same, and nobody
wants to leave before 06:00, so only someone who wants 06:00 exactly could prefer AA's flight. The rest prefer
BB's, or tie. NOTES.md says "In a trial, travelers who tie take a rival's plane before mine", and README.md
says that ties "all go to your rivals, and on the day they're drawn".

**What it did.** The trial gives AA 5, 4, 5, 5, 9, 6 and 10 seats, which is 44 of BB's 79. Once published, AA
sold seats on 41 of 42 days, and about half of all that were sold. If those ties were drawn, it would have sold
none on about half of the days. So a player gains by copying a rival's flight a minute early.

### For the owner to decide

README.md or NOTES.md names each of these. I saw each happen, and each could hurt a player.

1. **An island can still be blocked for free,** in three ways. Each time, the rival's week got 409 and the
   blocker's `stands` for day 1 was 0.
   - Hold Astypalaia on Friday alone, which refuses a rival's daily week, and give it up before Friday is next.
   - Park there, close the airline before the day flies, and found it again under the same code.
   - Hold it from 20:00 to 06:00, which refuses every overnight stay and 06:00 flight there, and withdraw
     before the day flies. "Limits of the stand charge" doesn't list this one, and rule 10 in NOTES.md reads as
     if it were charged.
2. **One person can fill the game.** 40 joins from one address took every airline, and the next player got
   "The game is full". Nobody can close those airlines.
3. **A name can look just like a rival's.** With "Air AA" in the game, "Air", U+200B, "AA" got 201. So did a
   name of U+200F alone, which shows as nothing.
4. **An airline pays when a rival's late plane keeps its stand.** In 100 days of a full game, 94 travelers'
   compensation fell on an airline whose flight was canceled for `stand`.
5. **An airline that cancels pays even for travelers who came too late for its published time.** That was about
   one missed connection in 18, by travelers, and the airline that made them late paid nothing.
6. **Seats limit rebooking,** though the ticket doesn't say so. It's the first open question in NOTES.md. No
   flight carried over 19, but `sold` plus `rebooked` reached 34.

### What I tried, on the built server

- Three games of 10, 25 and 40 airlines, for about 70 days each, with some 7,800 random plans and a kill every few
  days. A separate model agreed on each 200 or 409, the stand charges, the accounts and the standings. Every
  report kept the rules for turnarounds, stands and closures. Each of the 1,153 rebookings had a missed connection
  that it fitted. Reports don't show destinations, so I checked the choice of flight only by reading the code.
- A full game, with 558 flights a day. Trials took at most 0.25 s, over 14 sets of fares. 40 trials and 40
  publishes at once all got 200, while days flew. After 425 days it took 67 MB, restarted in 0.2 s, and closed an
  airline cleanly.
- Bad, huge and odd plans, names, paths and day lengths. Strangers and rivals. A repeated idempotency key.
  Founding while leaving, and a kill just after leaving. A second server on the same data, and a data file cut
  short, both of which are refused at the start.
- I didn't try to work out the seed, or to open a game under a changed map.
