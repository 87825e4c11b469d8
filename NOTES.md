# Notes

## Open questions
- **Who gets a contested stand?** The spec only says that airlines compete. Here the first to publish
  keeps it, and pays for it by the minute. Nothing else stops an airline from parking on an island
  to keep rivals out.
- **Who counts as staff?** Anyone who can reach the server may join, so run it on the staff's network.
- **When does the summer end?** The spec gives no last day, so the game goes on. A new game takes an
  empty data folder.

## Rules that must always hold
1. My plane departs only from the airport where it last landed, after its full turnaround.
2. No airport holds more planes than it has stands, on the timetable or on the day.
3. Travelers are sold only connections that leave enough time to change planes on the published schedule.
4. No flight is sold more seats than its plane has.
5. No plane takes off or lands at an airport that the wind has closed.
6. Nobody else can change my airline or its timetable.
7. Each day is flown once, and my results for it never change.
