# Notes

## Rules that must always hold
1. My plane departs only from the airport where it last landed, after its full turnaround, however
   late that runs.
2. No airport holds more planes than it has stands, on the timetable or on the day.
3. Travelers are sold only connections that leave enough time to change planes on the published schedule.
4. No flight is sold more seats than its plane has, or carries more. Nobody with a ticket loses their seat
   to a rebooked traveler.
5. No plane takes off or lands at an airport that the wind has closed.
6. Only I can change my airline or its timetable, and only I or the referee can close it.
7. Each day is flown once, and my results for it never change.
8. Until a day is flown, all that a player is told of its luck is the wind's force. No reply has the seed.
9. No new airline has a rival's name, even when two are founded at the same moment.
10. If my airline kept a stand from its rivals for the day that's flown next, I pay for it, whatever I
    publish afterwards. But stands are free from 20:00 to 06:00, so blocking one then costs nothing.
11. If I've published nothing since the last day, I pay for just the stands of the weeks that are flown.
12. Republishing any number of times doesn't make the game grow without bound.
13. A trial changes nothing, costs nothing and tells me nothing of any day's luck. Games that differ only
    in their seeds give the same reply.
14. A trial says that my plan fits exactly when publishing it at that moment would be accepted.
15. A plan is published whole or not at all. Nobody sees half of one, and no day flies half of one.
16. A rebooked traveler has 20 minutes to change planes, and lands at their destination.
17. Each €40 that's earned for a rebooked traveler is paid once, by the airline at fault.
18. A closed airline leaves nothing behind, even through a crash. A new one with its code starts afresh,
    and keeps all its own reports.
19. While `DAY_LENGTH` stays the same, no two days fly less than half of it apart.

## Other rules
- Anyone who can reach the server may join. A member runs one airline, and a game has at most 40.
- The referee is set up when the server starts, and nobody becomes one by joining. Closing an airline does just
  what its owner's leaving does, and is the referee's only power. They may also play, and close their own.
- Anyone but the referee gets 403 for closing an airline, before any 404.
- Leaving closes the airline a moment after the reply. That removes its reports and what it owed for
  stands, and frees its code, its name and its stands. Whenever there's memory enough to publish a week, it takes
  under ten seconds, however old the game. The reports are out of sight at once, and their memory is freed after.
- A bad name's 400 comes before any 409, and `name_taken` comes after the other 409s. An airline from an
  older game keeps its name, even one that would now be refused, and it's shown as it was written.
- Every player can read every airline's timetable and reports.
- Day 1 is a Monday, and is flown one `DAY_LENGTH` after the server first starts. Days that pass
  while it's down aren't made up: the one that's overdue is flown at once, and the next at the first usual
  hour that's at least half a `DAY_LENGTH` later. With a shorter `DAY_LENGTH`, a start cuts the wait to one new day.
- The game has no last day, and keeps its reports.
- The first to publish keeps a contested stand, with no cap on a stay.
- A new week applies from the next day to be flown. A plane without flights waits in Athens.
- Athens never closes, and has a stand for every plane, at no charge. Closures fall between 07:00 and 21:00.
  The forecast gives the wind's force, but not what it will close.
- A plane that isn't where its day begins flies there empty in the night. It goes straight if its stand is
  free, or is freed by another that goes straight, of any airline. Planes leave in an order that lets the most
  do so. Of any that are then still waiting for each other's stands, the first in the day's order goes by Athens.
- After a cancellation, a plane flies empty to the next flight that it can still make, and those before that
  are canceled as `plane_elsewhere`. Empty flights cost as much as others.
- A plane takes its flights in order, and doesn't know when a closure will end. So a flight that could
  leave waits, as `carried`, until those before it are canceled, and a plane may fly empty to a flight
  that's then canceled.
- A plane turns around once after each landing, and one turnaround in four runs late, by up to an hour.
  Canceling a flight neither shortens it nor starts another.
- A plane waits on the ground until both airports are open and it has a stand to land on, so none is
  diverted. A late or stuck plane keeps its stand, even if a rival's timetable needs it.
- On the day, a free stand goes to the flight that was due first, and to an empty plane last.
- A canceled flight is blamed on whatever held it up longest. A tie goes to the wind, then the stand,
  then the turnaround.
- Ties between planes, for a stand, a sale or a rebooking, go by an order that's drawn anew each day.
  For a sale, it settles only flights of the same minute.
- Travelers book one at a time, for one day, and know nothing of the wind or of delays. Each weighs
  the fares against the journey's length, its connections, and how far it is from their chosen time.
  Each minute from that time counts as exactly half a minute of traveling, in trials and on the day.
- Between journeys that are exactly as good, a traveler takes the one whose last flight is published to
  leave first.
- Staying on the same plane counts as a connection. Nobody holds a plane for a late traveler, and
  the flights of their ticket that they don't use earn nothing, even if they're rebooked.
- A missed connection is the fault of the airline that canceled the onward flight, or else of the one that
  brought the traveler late. Someone whose first flight is canceled never sets out, isn't rebooked, and is
  paid nothing.
- A rebooked traveler takes only a really empty seat, which includes a no-show's. So `sold` and `rebooked`
  together can be over 19. The last seat goes to whoever bought first, so those who missed one connection
  can be split up.
- A rebooked traveler still counts as `missed` on their ticket's unused flights that flew. The airline that
  carries them sees the missed connection only if one of its two flights was its own.
- Stands are charged as published, however the day goes. The minute in which a plane leaves is free,
  so 08:00 to 10:00 costs €120. An older game's saved weeks count as held since its last day.
- An airline can lose any amount and play on.
- As with a week, a bad plan gets its 400 before any 404 or 403. It names one bad week, if there are several.
  A plan's body may take 256 KiB, which is room for three weeks of the 64 KiB that one may take.
- A trial lists a clash's stays as the stands page does: by their start, and then by code and number. A stay
  is shown whole for that weekday, and isn't cut to the clash.
- In a trial, the order of planes has every rival's before mine. Connections that tie on both departures
  are listed in that order too, by the onward flight and then the inbound.
- An estimate charges every plane for its stand, even where two of mine want the same one.
