# Notes

## Rules that must always hold
1. My plane departs only from the airport where it last landed, after its full turnaround, however
   late that runs.
2. No airport holds more planes than it has stands, on the timetable or on the day.
3. Travelers are sold only connections that leave enough time to change planes on the published schedule.
4. No flight is sold more seats than its plane has, or carries more. Nobody with a ticket loses their seat
   to a rebooked traveler.
5. A rebooked traveler has 20 minutes to change planes, and lands at their destination. Each €40 that's earned
   for one is paid once, by the airline at fault.
6. No plane takes off or lands at an airport that the wind has closed.
7. Only I can change my airline or its timetable, and only I or the referee can close it.
8. A closed airline leaves nothing behind, even through a crash: its reports are hidden at once, and erased
   after. Its code, its name and its stands are free. A new one with its code starts afresh, and keeps all its
   own reports. Whenever there's memory enough to publish a week, closing takes under ten seconds, however old
   the game.
9. No new airline has a rival's name, even when two are founded at the same moment.
10. Each day is flown once, and my results for it never change. While `DAY_LENGTH` stays the same, no two days
    fly less than half of it apart.
11. Until a day is flown, all that a player is told of its luck is the wind's force. No reply has the seed, and
    games that differ only in their seeds give the same trial.
12. If my airline kept a stand from its rivals for the day that's flown next, I pay for its minutes from 06:00
    to 20:00, whatever I publish afterwards. If I've published nothing since the last day, I pay for just the
    stands of the weeks that are flown.
13. Republishing any number of times doesn't make the game grow without bound.
14. A trial changes nothing and costs nothing. It says that my plan fits exactly when publishing it at that
    moment would be accepted.
15. A plan is published whole or not at all. Nobody sees half of one, and no day flies half of one.

## Other rules

### Airlines and refusals
- The referee may also play. Closing their own airline removes their account too.
- A bad name, week or plan gets its 400 before any 403, 404 or 409, and a plan's names one bad week if there are
  several. `name_taken` comes after the other 409s. For closing an airline, 403 comes before 404.
- A name can't be blank. An airline from an older game keeps its name, even one that would now be refused, and
  a name is shown as it was written.
- An airline can lose any amount and play on.

### Days
- Day 1 is a Monday, and is flown one `DAY_LENGTH` after the server first starts. Days that pass while it's down
  aren't made up. With a shorter `DAY_LENGTH`, a start cuts the wait to one new day.
- Athens never closes. Closures fall between 07:00 and 21:00.

### Weeks and stands
- A new week applies from the next day to be flown. A plane without flights waits in Athens, which has a
  stand for every plane, at no charge.
- A weekday that's named twice in a flight's `days` counts as two flights, so the week is refused.
- The first to publish keeps a contested stand, with no cap on a stay.
- Stands are charged as published, however the day goes. The minute in which a plane leaves is free,
  so 08:00 to 10:00 costs €120. An older game's saved weeks count as held since its last day.

### Flying
- A plane that isn't where its day begins flies there empty in the night. It goes straight if its stand is
  free, or is freed by another that goes straight, of any airline. Planes leave in an order that lets the most
  do so. Of any that are then still waiting for each other's stands, one goes by Athens.
- After a cancellation, a plane flies empty to the next flight that it can still make, and those before that
  are canceled as `plane_elsewhere`. Empty flights cost as much as others.
- A plane takes its flights in order, and doesn't know when a closure will end. So a flight that could
  leave waits, as `carried`, until those before it are canceled, and a plane may fly empty to a flight
  that's then canceled.
- A plane turns around once after each landing, and one turnaround in four runs late, by up to an hour.
  Canceling a flight neither shortens it nor starts another.
- A plane waits on the ground until both airports are open and it has a stand to land on, so none is
  diverted. A late or stuck plane keeps its stand, even if a rival's timetable needs it.
- On the day, a free stand goes to the flight that was due first, and to an empty plane last.
- A canceled flight is blamed on whatever held it up longest. A tie goes to the wind, then the stand,
  then the turnaround.
- Between planes that tie, the first in the day's order gets a stand, and is the one to go by Athens in the night.
  In a trial, that order has every rival's plane before mine, and it also sorts connections that tie on both
  departures, by the onward flight and then the inbound.

### Travelers
- Travelers book one at a time, for one day, and know nothing of the wind or of delays. Each weighs
  the fares against the journey's length, its connections, and how far it is from their chosen time.
- Staying on the same plane counts as a connection, and no plane is held for a late traveler.
- A missed connection is the fault of the airline that canceled the onward flight, or else of the one that
  brought the traveler late. No compensation is paid for someone whose first flight is canceled.
- A no-show's seat is empty for rebooking, so `sold` and `rebooked` together can be over 19. Those who missed one
  connection can be split up.
- A rebooked traveler still counts as `missed` on their ticket's unused flights that flew. The airline that
  carries them sees the missed connection only if one of its two flights was its own.

### Trials
- A trial lists a clash's stays as the stands page does: by their start, and then by code and number. A stay
  is shown whole for that weekday, and isn't cut to the clash.
- An estimate charges every plane for its stand, even where two of mine want the same one.
