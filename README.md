# Island Hopper Airlines

Island Hopper Airlines is a summer game for the staff of a Greek island airport, which they play over HTTP.
Each player runs an airline of three 19-seat planes between Athens and ten islands. You publish each plane's
week and its fares, and compete for the islands' few parking stands. Every day about 3,000 travelers put together
their own journeys across all the airlines, by price and time. Then the schedule is flown through wind closures
and late turnarounds, and you come back to your loads, missed connections and delays.

## Your first day

You need `stet`, `curl` and `jq`. Run these commands in one shell, from the project's folder.

Build the server, and start a throwaway game in which a day takes a minute. Its log goes to tmp/server.log.

    stet build
    DATA=$(mktemp -d) DAY_LENGTH=1m tmp/main > tmp/server.log 2>&1 &
    server=$!
    until curl -fs -o /dev/null 127.0.0.1:8080/healthz; do sleep 1; done

Join the game. The reply has a token, which `api` then sends with each request.

    token=$(curl -s 127.0.0.1:8080/join --json '{"name": "ann", "password": "a long password"}' | jq -r .token)
    api() { curl -s -w '\n' -H "Authorization: Bearer $token" "127.0.0.1:8080$@"; }

Found an airline, and publish a week for its first plane. A flight without `days` flies every day.

    api /airlines --json '{"code": "MA", "name": "Meltemi Air"}'
    api /airlines/MA/planes/1 -X PUT --json '{"flights": [
      {"departs": "08:00", "from": "athens", "to": "mykonos", "fare": 65},
      {"departs": "09:00", "from": "mykonos", "to": "santorini", "fare": 70},
      {"departs": "10:10", "from": "santorini", "to": "athens", "fare": 75},
      {"days": ["fri"], "departs": "17:00", "from": "athens", "to": "naxos", "fare": 70},
      {"days": ["sat"], "departs": "06:30", "from": "naxos", "to": "athens", "fare": 55}]}'

`/today` says which day is next, and when it flies. That's day 1, unless your first minute has already passed.
Wait for that day to fly, and then read your airline's report:

    api /today
    day=$(api /today | jq .day)
    until [ "$(api /today | jq .day)" -gt "$day" ]; do sleep 2; done
    api /airlines/MA/days/$day | jq .

The report has your `accounts` in euros, and the `load` and the `delay` of each flight that flew.

To plan all three planes at once, try a plan, and publish it when you like what you see. A plane that's
left out keeps its week.

    plan='{"planes": [
      {"plane": 2, "flights": [
        {"departs": "08:00", "from": "athens", "to": "naxos", "fare": 85},
        {"departs": "10:00", "from": "naxos", "to": "athens", "fare": 85}]},
      {"plane": 3, "flights": []}]}'
    api /airlines/MA/trial --json "$plan"
    api /airlines/MA/planes -X PUT --json "$plan"

When you've finished, stop the server:

    kill $server

## Playing

| Route | What it's for |
|-|-|
| `POST /join`, `POST /login`, `POST /logout`, `DELETE /me` | Your account. All but the first two need a token, as do the routes below |
| `GET /airports` | Stands, flight times, popularity, and the wind that may close each airport |
| `POST /airlines` | Founds your airline |
| `DELETE /airlines/:code` | Closes an airline, and removes its owner's account. Anyone but the referee gets 403 |
| `PUT /airlines/:code/planes/:plane` | Replaces the week of your plane 1, 2 or 3. `GET` reads anyone's |
| `PUT /airlines/:code/planes` | Publishes a plan for several of your planes in one step. `GET` reads anyone's three weeks |
| `POST /airlines/:code/trial` | Tries a plan, with its clashes and an estimate of each weekday, and changes nothing |
| `GET /timetable/:weekday` | Every airline's flights on `mon` to `sun` |
| `GET /airports/:airport/stands/:weekday` | Who holds its stands, and when |
| `GET /today` | The next day to be flown, and its wind forecast |
| `GET /airlines/:code/days/:day` | Any airline's accounts, loads, delays and missed connections |
| `GET /days/:day` | The day's closures and totals, and the routes that most lacked a flight |
| `GET /airlines` | The standings, by profit |

- **A name** gets 400 if it has a control character (U+0000 to U+001F, U+007F to U+009F) or a direction
  control (U+202A to U+202E, U+2066 to U+2069). It gets 409 `name_taken` if it equals another airline's,
  ignoring spaces (U+0020) and the case of A to Z.
- **A week** repeats, so it has to end where it began. Flights depart from 06:00 to 20:00, at least 25
  minutes after the plane lands. A fare is 1 to 1,000 euros.
- **A stand** is held from the minute that a plane leaves for it, through the minute that it leaves
  again. A week that finds every stand held gets 409, with the airport and the time.
- **Travelers** need 20 minutes to change planes, and take the ferry if no journey is worth its price. Each
  minute before or after their chosen time counts as exactly half a minute of traveling. Between journeys that are
  still exactly as good, they take the one whose last flight is published to leave first. The order of planes,
  which is drawn each day, settles only flights of the same minute.
- **A flight waits** for its plane, its turnaround, the wind and a stand, and is canceled after two
  hours. Its `delay` has the minutes for each, and `carried` is what the plane brought from earlier flights.
- **You earn** the fares of those who board. You pay €100 a landing, €10 a minute in the air, €1 a
  minute for an island's stand from 06:00 to 20:00, and €40 for each traveler whose connection you break.
- **A stand that you give up** is free for rivals at once, but you still pay for it on the next day. A day
  charges for what any of your accepted weeks held on its weekday, since the last day was flown or you
  founded the airline. For each island and minute, you pay for the most stands that you held at once. So
  a new fare costs nothing, and nor does taking a week off one plane and then giving it to another.

NOTES.md has the finer rules.

### Rebooking

A traveler who misses a connection, by a late inbound or a canceled onward flight, is put on the first
flight that can take them. It can be any airline's that day, if it:

- goes straight from where they are to their final destination,
- is published to depart later than the flight that they missed,
- really leaves, at least 20 minutes after they really landed, and
- has an empty seat, once those who hold tickets for it have boarded.

"First" is by published time, and a tie goes by the day's order of planes. If seats are short, whoever bought
their ticket first goes first. No flight waits, and anyone who isn't rebooked is stranded. Someone whose
first flight is canceled never sets out.

The airline at fault pays €40 of `compensation` either way. For a rebooked traveler it goes to the airline
that carries them, even if that's the same one, and counts in its `fares` in place of the flight's own
fare. The ticket's unused flights earn nothing.

In a report, a flight's `load` has `rebooked` for those who joined it this way. They count in `boarded`, but
not in `sold`. A missed connection has `rebooked` for how many of its `travelers` went on. Both are left out
when they're 0. Rebooked travelers also count in the day's `arrived`, and in their carrier's `passengers`.

### Plans and trials

A plan is published whole or not at all. Only the final timetable has to fit the stands, so your planes
can trade them, and the stand charge counts the plan as one change. A bad week gets its usual 400, with
the plane's number in the message.

A trial is free, and gives 200 even if stands clash. Its estimates have [limits](#limits-of-a-trial).

| Field | What it has |
|-|-|
| `fits` | Whether publishing the plan now would be accepted. A trial reserves nothing |
| `clashes` | Each longest run of minutes, within a weekday, in which an airport would lack stands, and the stays that overlap it |
| `next_day_stands` | What the next day would charge you for stands, with what you already owe |
| `days` | An estimate for each weekday: your `flights` and their seats sold, the `connections` to and from them, and your `accounts` |
| `profit` | The sum of the seven days' profits |

## Hosting a game

Run tmp/main with these settings, and read the [limits](#limits) first. A new game takes an empty data folder.

| Setting | What it's for | Unless you set it |
|-|-|-|
| `HOST`, `PORT` | Where the server listens | 127.0.0.1:8080 |
| `DATA` | The folder in which it saves the game | data/ |
| `DAY_LENGTH` | The real time between two of the game's days | 24h |

After an outage, the overdue day flies at once, and the next at the first usual hour that's at least half a
`DAY_LENGTH` later.

### The referee

To set up a referee, in a new or a saved game, start the server with a name and a password for them:

    REFEREE_NAME=referee REFEREE_PASSWORD='a long password' tmp/main

They log in like any member, at `POST /login`. Their one power is `DELETE /airlines/:code`, which does just what
the owner's leaving does. It removes the owner's account, and closes the airline a moment later.

- **Choose a name that no member has.** Nobody who joined is ever made the referee. If the name is taken or the
  password is too weak, a game that has members starts anyway, and its log says why nobody was added.
- The referee is saved with the game, so later starts don't need the two settings.
- **Each name is used once,** so starting with the same one doesn't change the password, or bring back a referee
  who left or was replaced. For those, start with a new name. The earlier referee becomes an ordinary member.

## What's proved

`stet prove --thorough` proves these for every input, within the [limits of the proofs](#limits-of-the-proofs).
The rules for the saved game are proved for every route and job, and are also checked as each change runs.

**Publishing**
- Any list of flights that a plane can fly makes a valid week, and no other list does.
- A week or a plan is refused for a stand just when an airport would lack one, so the saved timetable always fits.
- A plan gives each plane that it names its new week, and leaves the others alone.

**Selling**
- A day sells that weekday's published flights and no others, and at most 19 seats on each.
- Each ticket goes from its traveler's origin to their destination, with 20 minutes for every connection.
- Of two first flights that differ only in their time, a traveler rates the one nearer their chosen time higher.

**Flying**
- A plane departs only from where it last landed, after its full turnaround, however late that runs. The night
  is long enough for one that runs an hour late.
- No airport ever holds more planes than it has stands, and no plane takes off or lands during a closure.
- A flight that counts as flown was made by its own plane, on its route, and not early.

**Rebooking**
- A rebooked traveler's flight really leaves from where they landed, at least 20 minutes later, and lands at their
  destination. It was published to depart after the one that they missed.
- A traveler gets the first such flight that isn't full, and counts on just that one. They're stranded only if
  there's none.
- Rebooking never takes a flight over 19 aboard, or takes a seat from a ticket holder.
- An airline's `compensation` is €40 for each traveler whose missed connection was its fault.

**Days and results**
- Days go in order, and each one's time is set at least half a `DAY_LENGTH` ahead. A restart with the same length
  works out the same time, unless the clock was set back.
- Each day gives every airline a report, in which each plane starts where it ended the last, and ends where it
  last landed. Nothing else moves a plane or an open airline's totals.
- A saved bulletin or report never changes, though a closed airline's reports are erased.
- An open airline can't lower its bill for the next day's stands, only its own accepted weeks add to it, and the
  day's report charges it once.

**Airlines**
- An airline is changed or closed only in its owner's name, and a game has at most 40.
- A new airline's name has no control characters, and isn't the same as a rival's.
- Closing an airline removes its totals and its bill, and hides all of its reports until they're erased. No other
  report is hidden or erased, even of a new airline with that code.
- No one change cuts the number of saved reports by more than 40, however old the game.

**Trials and the seed,** which decides each day's luck
- A trial says that a plan fits exactly when the stands would let it be published in the same game.
- Each clash that's found is a longest run of minutes in which its airport lacks stands, and none is missed.
- A trial saves nothing, takes no fresh random numbers, and never asks for a day's wind or luck.
- `/today` shows nothing of the seed but the wind's force. Only src/season.stet can read the seed, and only the
  job that flies a day can ask for its luck.

## What's only tested

`stet test --thorough --scripts` tests these, but nothing proves them. Several are what the proofs above start from.

- **Publishing.** Tests cover reading a week or a plan from a request, and saving one that fits. They show that
  republishing doesn't grow the game, that a refused plan saves nothing, and that nobody sees or flies half of
  one, even through crashes and races.
- **Selling.** Tests show that no flight is on sale twice, and that travelers get their best journey, with exact
  half minutes and ties as above.
- **Flying.** Tests show that a day uses the saved weeks, its own weekday and the wind that was forecast, that a
  calm day runs on time, and that a flight takes its published minutes. They cover how late turnarounds run (never
  over an hour), who gets a free stand, the day's order of planes, and the causes of delays and cancellations. They
  show that no plane goes by Athens in the night unless it has to.
- **Rebooking.** Tests cover who missed a connection, how many ticket holders boarded, ties between flights, who
  gets the last seat, and adding the €40 to the carrier's `fares`.
- **Days and results.** Tests show that a day waits for its time, which is the first usual hour, and is flown once
  through crashes. They cover a bill's minutes and price, and that the saved report is the one made from that day.
  They cover the rest of a report (flights, loads, missed connections and money, including `profit`), the bulletin,
  the standings, and games that older builds saved.
- **Airlines.** Tests cover who becomes the referee, and that nobody else can remove an owner's account. They cover
  which characters are controls, and which names count as the same. They show that closing takes under ten
  seconds, that the erasing finishes, and that no reply shows a hidden report.
- **Trials and the seed.** Tests cover the estimates, `next_day_stands`, and how clashes and their stays are listed.
  They show that games with different seeds give the same trial, and that no other reply gives the seed away.

## Limits

### Limits of the server

- **Keep it on the staff's own network.** Anyone who can reach the server may join, so one person could take every
  airline under different names. Only the referee can close another's airline.
- **Nobody can reset a password.** Even the referee needs a new name to get a new one.
- **A game has at most 40 airlines,** one to a member. A name may take 200 bytes, a week's request 64 KiB, and a
  plan's or a trial's 256 KiB. `DAY_LENGTH` has to be at least 1s.
- **Names can still look alike.** A Greek "Α" for an "A", or an invisible character, isn't caught, so go by an
  airline's code.
- **A game only grows.** It has no last day, and every report stays in memory, so a full game with one-minute days
  grows by over 100 MB every 24 hours.
- **A game that fills its memory refuses publishing,** with 507, and its days then stall.
- **When memory is nearly full, logging in can get 503,** even while publishing works. A referee who's already
  logged in can still close an airline.
- **A full game takes time.** With 40 airlines and every stand busy, each day takes about 60 ms and 80 KB of memory.
  A trial takes about 0.2 s, and 0.45 s with the slowest fares that were tried. Trials that are sent together share
  the machine's cores, so 40 at once took up to 4.5 s on four.

### Limits of a trial

**An estimate is of a calm day, so a real one usually earns less.** It sells tickets by the same code as a real
day, but leaves out:

- The wind, late turnarounds and waits for a stand, and so every cancellation, missed connection,
  rebooking and payment of compensation. Every stand is granted, even one that clashes.
- Empty flights, such as the one that takes a plane to where its new week begins.
- Stands that you've given up and still owe for. Only `next_day_stands` has those.
- The real day's travelers. Each weekday has one sample crowd, which is the same in every trial and game.
- Ties that you'd win, between flights of the same minute. In a trial they all go to your rivals, and on the day
  they're drawn.
- Whatever your rivals publish later.

### Limits of the stand charge

- **A stand on a later weekday costs nothing until that day is next.** So an airline can hold one for
  Friday, give it up before Wednesday is flown, and pay nothing. Until then it refuses every rival's week
  that needs that stand on Friday, including any daily one.
- **Stands are free from 20:00 to 06:00,** so blocking one then costs nothing, though it refuses a rival's
  overnight stay there.
- **Closing an airline cancels its bill.** So a player with no profit to lose can block an island, leave
  just before the day flies, and join again. Nothing links the new member to the old one.

### Limits of the proofs

- They take flight times, the numbers of stands, the 25-minute turnaround, the 20 minutes to change and the 19 seats
  from the code. Tests pin those numbers, and sample the flight times.
- They also take from the code when a published week holds a stand. It's proved that a parked plane always holds
  one, but not that it holds one on its way there, or at no other time, which tests cover. Refusals, clashes and a
  trial's `fits` all depend on that.
- The proofs of the stands, the nights, whose reports are hidden and the 40 airlines start from a new game, and
  assume that the map stays the same. If a release took away a stand, a saved timetable might no longer fit.
  Other players' weeks would then be refused, and if too many planes were parked there, no more days would fly.
- They trust the server library to store the rows, and to say who is signed in.
- They're about days that finish. That last night's planes fit the stands at midnight is **checked at run
  time**, as are a few steps in flying a day. If one failed, that day wouldn't be flown or saved.
- The seed is 63 random bits, but its generator isn't cryptographic. Nothing shows that it can't be
  worked out from the forecasts and the days that have been flown.
