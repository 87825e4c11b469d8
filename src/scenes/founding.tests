// Founding an airline: its code, its name and the limit of 40.
import tasks
import server/scenarios { anonymous, kill, start, wait }
import ./helpers/players { found, found_as, log_in, player, sign_up }
import ./helpers/server { with_server }

test "a member runs one airline, which outlasts a crash" with scenarios {
  with_server(() => {
    (ann, bo) = (player("ann"), sign_up("bo"))
    kill()
    start([])
    expect found(ann, "XY").text_at("error") == "has_airline"
    expect found(bo, "AN").text_at("error") == "code_taken"
    expect found(bo, each("", "bo", "BOB", "É")).status() == 400
    expect found(anonymous(), "XY").status() == 401
  })
}

test "when two members ask for the same code, only one gets it" with scenarios {
  with_server(() => {
    members = [sign_up("ann"), sign_up("bo")]
    statuses = simulate(only: [], () => tasks.map_index(2, i => found(members[i], "XY").status()))
    expect statuses.sorted() == [201, 409]
  })
}

test "a rival's name is refused, whatever its spaces and case, until it closes" with scenarios {
  with_server(() => {
    (ann, bo) = (sign_up("ann"), sign_up("bo"))
    expect found_as(ann, "AA", "Meltemi Air").status() == 201
    for name in ["Meltemi Air", " MELTEMI  air", "MeltemiAir"] {
      refusal = found_as(bo, "BB", name)
      expect refusal.status() == 409 and refusal.text_at("error") == "name_taken"
    }

    expect found_as(sign_up("cy"), "AA", "Meltemi Air").text_at("error") == "code_taken"
    expect found_as(ann, "CC", "Meltemi Air").text_at("error") == "has_airline"
    expect ann.delete("/me").status() == 204
    wait(1s)
    expect found_as(bo, "BB", "Meltemi Air").status() == 201
  })
}

test "when two members ask for the same name, only one gets it" with scenarios {
  with_server(() => {
    (members, names) = ([sign_up("ann"), sign_up("bo")], ["Meltemi Air", "meltemiair"])
    statuses = simulate(only: [], () => {
      tasks.map_index(2, i => found_as(members[i], ["AA", "BB"][i], names[i]).status())
    })

    expect statuses.sorted() == [201, 409]
  })
}

test "a name that would garble a terminal is refused, and a Greek one isn't" with scenarios {
  with_server(() => {
    ann = sign_up("ann")
    for control in "\n\u{0}\u{1b}\u{7f}\u{9b}\u{202e}".chars {
      refusal = found_as(ann, "AA", "Air{control}X")
      expect refusal.status() == 400 and refusal.text_at("message").contains("control character")
    }

    expect ann.get("/airlines").int_at("airlines.size") == 0
    expect found_as(ann, "AA", "Αιγαίο Air").status() == 201
    expect ann.get("/airlines").text_at("airlines.0.name") == "Αιγαίο Air"
  })
}

test "a bad name gets its 400 before any 409" with scenarios {
  with_server(() => {
    aa = player("aa")
    _ = player("bb")
    expect found_as(aa, "BB", "Air\nX").status() == 400
  })
}

test "a name can't be blank, and may take 200 bytes" with scenarios {
  with_server(() => {
    (ann, longest) = (sign_up("ann"), "Ω".repeat(100))
    expect found_as(ann, "AN", "   ").status() == 400
    expect found_as(ann, "AN", longest + "x").status() == 400
    expect found_as(ann, "AN", longest).status() == 201
  })
}

test "the 41st airline is refused, until another closes" with scenarios {
  with_server(() => {
    for first in "abcde".chars {
      for second in "abcdefgh".chars {
        _ = player("{first}{second}")
        wait(5m)  // One address may only join so often.
      }
    }

    late = sign_up("late")
    refusal = found(late, "LA")
    expect refusal.status() == 409
    expect refusal.body == `{"error":"conflict","message":"The game is full."}`
    expect found_as(late, "LA", "Air AB").body == refusal.body
    expect log_in("aa").delete("/me").status() == 204
    wait(1m)
    expect found(late, "LA").status() == 201
  })
}
