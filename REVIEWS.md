# Reviews

## 2027-01-09, a second look (3841e73)

I looked where the review below didn't. I found one bug, which takes an old game and a small memory limit, and
none in selling, flying or rebooking. The code hasn't changed since that review, so its bug is still open too.

### Bug: in an old game, a player who leaves can leave their airline behind, with its stands

**Input.** Four airlines, AA to AD, fly 144 flights a day at €45 between Athens and Mykonos or Santorini. After
45,000 days, which is a month at README.md's `DAY_LENGTH=1m`, the server runs with `STET_MEMORY=512M`. Its log
says that it's using 182 MB, and publishing works. AA's owner sends `DELETE /me`.

**Right answer.** AA closes. NOTES.md says that leaving "closes the airline a moment after the reply", and
"frees its code, its name and its stands". Memory is about a third full, and closing only removes data.

**What it did.** It replied 204 and removed the member, but AA was still there three minutes later, and after a
restart. It stayed in the standings and kept its stands, with no owner left to give them up. A new member got
`code_taken` for its code and `name_taken` for its name. Only the log says that anything is wrong:
"members.clean_up_removed is stuck … it ran out of memory". With one-second days, some of a rival's publishes
also got 507 meanwhile.

The same happens after 10,000 days with 128M, which is quicker to set up. AA did close after 45,000 days with
640M or no limit set, and after 3,000 days of a two-airline game with 44M. So a game of 24-hour days is unlikely
ever to meet this. To age the games, I used a copy of the program that doesn't wait between days. Everything else
was done on the committed build.

### For the owner to decide

README.md or NOTES.md names each of these. I saw each happen, and each could hurt a player.

1. **An abandoned airline can shut an island for good.** With one plane kept at Astypalaia and two at Naxos, a
   rival's daily week for either got 409. That costs €2,520 a day, but an airline can lose any amount, and nobody
   else can close it. A player who forgets their password leaves their stands held in the same way.
2. **A release that takes away a stand stops the game.** I saved a game under a map with two stands at
   Astypalaia, both in use overnight. The committed build opened it, and `/healthz` said `ok`, but no day flew. A
   third airline's week for Kos got 409 for Astypalaia. Withdrawing one of the two planes didn't get the days
   going again. Closing its airline did.
3. **A game stops when it fills its memory.** The 45,000-day game above got 507 on every publish with 256M, and
   within a minute its days stalled too. Players can't free any room, since closing an airline fails there as well.
4. **After an outage, two days can fly one right after the other.** With 20-second days, I restarted the server a
   second before the usual time, and days 1 and 2 flew a second apart. Nobody could act on day 2's forecast.
5. **The first day of a new plan can cost much more than its trial said, and the amount is luck.** Two of my planes
   traded their nights at Rhodes and Astypalaia. The trial had `flying` of €3,100. The day had €4,100 or €5,150,
   depending on whether a plane was sent round by Athens in the night.
6. **Some stranded travelers still watch a flight leave for their destination.** It was 363 of 7,740. The flight
   left in time for them and had a seat, but was published no later than the one that they missed. That's the
   ticket's own rule.

### What I tried, on the built server

- Three games of 40 airlines and 108 days, with random plans and one known seed. That let a model in Python follow
  every traveler, which reports alone don't allow. It agreed on the loads from 681,000 tickets, on the times, delays
  or cancellation of 62,000 flights, on the empty legs, and on the fares, flying costs and compensation. It also
  agreed on every flight's count from 6,837 rebookings, of which 3,532 had a choice of flights. I wrote it after
  reading the code, and it breaks ties as the program does.
- 600 trials at once from one player, of which 273 got 503. A rival's trial still took under 2 s, their publish
  0.05 s, and days flew on time.
- 40,000 publishes with new idempotency keys and 35 KB replies. Memory stopped growing at half of its limit.
- Repeated, misspelled and null JSON fields, a data folder reached through a link, and one replaced while in use.
  With the last, publishing got 503, and nothing that had been accepted was lost.
- I didn't try to work out the seed, or to change the machine's clock.

## 2027-01-09, after rebooking (5fabe0c)

I found one small bug, and none in rebooking, the money or the saved data.

### Bug: a flight that leaves a minute earlier wins every tie, in trials and on the day

**Input.** In a new game, BB publishes 06:01 from Athens to Naxos at €90, and 12:00 back at €1,000, every
day. A trial of `{"planes": []}` sells 12, 6, 7, 10, 18, 12 and 14 seats on its 06:01, so it's never full.
AA then tries the same week, with 06:00 in place of 06:01.

**Right answer.** AA sells nothing, or next to nothing. The fares and flight times are the same, and nobody
wants to leave before 06:00, so only someone who wants 06:00 exactly could prefer AA's flight. The rest prefer
BB's, or tie. NOTES.md says "In a trial, travelers who tie take a rival's plane before mine", and README.md
says that ties "all go to your rivals, and on the day they're drawn".

**What it did.** The trial gives AA 5, 4, 5, 5, 9, 6 and 10 seats, which is 44 of BB's 79. Once published, AA
sold seats on 41 of 42 days, and about half of all that were sold. If those ties were drawn, it would have sold
none on about half of the days. So a player gains by copying a rival's flight a minute early.

### For the owner to decide

README.md or NOTES.md names each of these. I saw each happen, and each could hurt a player.

1. **An island can still be blocked for free,** in three ways. Each time, the rival's week got 409 and the
   blocker's `stands` for day 1 was 0.
   - Hold Astypalaia on Friday alone, which refuses a rival's daily week, and give it up before Friday is next.
   - Park there, close the airline before the day flies, and found it again under the same code.
   - Hold it from 20:00 to 06:00, which refuses every overnight stay and 06:00 flight there, and withdraw
     before the day flies. "Limits of the stand charge" doesn't list this one, and rule 10 in NOTES.md reads as
     if it were charged.
2. **One person can fill the game.** 40 joins from one address took every airline, and the next player got
   "The game is full". Nobody can close those airlines.
3. **A name can look just like a rival's.** With "Air AA" in the game, "Air", U+200B, "AA" got 201. So did a
   name of U+200F alone, which shows as nothing.
4. **An airline pays when a rival's late plane keeps its stand.** In 100 days of a full game, 94 travelers'
   compensation fell on an airline whose flight was canceled for `stand`.
5. **An airline that cancels pays even for travelers who came too late for its published time.** That was about
   one missed connection in 18, by travelers, and the airline that made them late paid nothing.
6. **Seats limit rebooking,** though the ticket doesn't say so. It's the first open question in NOTES.md. No
   flight carried over 19, but `sold` plus `rebooked` reached 34.

### What I tried, on the built server

- Three games of 10, 25 and 40 airlines, for about 70 days each, with some 7,800 random plans and a kill every few
  days. A separate model agreed on each 200 or 409, the stand charges, the accounts and the standings. Every
  report kept the rules for turnarounds, stands and closures. Each of the 1,153 rebookings had a missed connection
  that it fitted. Reports don't show destinations, so I checked the choice of flight only by reading the code.
- A full game, with 558 flights a day. Trials took at most 0.25 s, over 14 sets of fares. 40 trials and 40
  publishes at once all got 200, while days flew. After 425 days it took 67 MB, restarted in 0.2 s, and closed an
  airline cleanly.
- Bad, huge and odd plans, names, paths and day lengths. Strangers and rivals. A repeated idempotency key.
  Founding while leaving, and a kill just after leaving. A second server on the same data, and a data file cut
  short, both of which are refused at the start.
- I didn't try to work out the seed, or to open a game under a changed map.
