// Games that older builds saved still open, and play on.
import server/scenarios { TestClient, wait }
import /src/main
import ./helpers/players { expect_no_trace_of_aa, log_in, player, publish, report_on, sign_up }
import ./helpers/server { end_the_day, referee_settings }
import ./helpers/weeks { round_trip }

// Starts on a game that an older build saved.
fn with_saved_game(data: [(Str, [u8])], settings: [Str], scenario: fn()) {
  files = data.map(((name, bytes)) => ("data/{name}", bytes))
  scenarios.run(
    main.main,
    settings: settings,
    files: files.map(((path, bytes)) => (path[..], bytes)),
    scenario,
  )
}

// Each of the four lines has a path, and what the older build sent for it.
fn expect_old_replies(client: TestClient, replies: Str) {
  expect replies.lines().size == 4
  for saved in replies.lines() {
    (path, body) = saved.cut(' ')
    expect body == client.get(path).body[..]
  }
}

// The last build without rebooking saved this game, in which a traveler was stranded on day 1
// though a later flight had room.
const before_rebooking = embed "../../test/before_rebooking/data/"
const replies_before_rebooking: Str = embed "../../test/before_rebooking/replies.txt"

test "a game that was saved before rebooking reads as it did, and plays on" with scenarios {
  with_saved_game(before_rebooking, [], () => {
    visitor = sign_up("visitor")
    expect_old_replies(visitor, replies_before_rebooking)
    end_the_day()
    expect report_on(visitor, "BB", 2).planes[0].flights.size == 4
  })
}

// The last build without a referee saved this game after two days, in which AA's week is
// `parking()`. The replies are BB's reports and the bulletins.
const before_referee = embed "../../test/before_referee/data/"
const replies_before_referee: Str = embed "../../test/before_referee/replies.txt"

test "the referee frees an island in a game that was saved before there was one" with scenarios {
  with_saved_game(before_referee, referee_settings, () => {
    cc = player("cc")
    expect publish(cc, "CC", 1, round_trip("astypalaia")).status() == 409
    expect log_in("ref").delete("/airlines/AA").status() == 204
    wait(1s)
    expect publish(cc, "CC", 1, round_trip("astypalaia")).status() == 200
    expect_no_trace_of_aa(cc)
    expect_old_replies(cc, replies_before_referee)
  })
}
