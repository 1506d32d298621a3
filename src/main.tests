// Scenes run the real main on a simulated network, disk and clock. Each starts on March 1, 2027.
// The ones here are about what happens between people, and when the network or the server fails.
import calls
import tasks
import test_tabs { css }
import server/scenarios { wait }
import ../share/dates { february }
import ./nights
import ./page_steps { fill_in }
import ./sample_house { amounts, busy_february, closing, start_house }
import ./statements

// Starts the server and runs a scene.
pub fn play(scene: fn()) {
  settings: [Str] = [
    "SMTP={scenarios.mail_relay_address("smtp")}",
    "MAIL_FROM=app@example.com",
    "SITE_URL=https://app.example",
  ]

  scenarios.run(main, settings: settings, scene)
}

test "if closing races with an absence, the bill closes as it was seen or stays open"
    with scenarios {
  play(() => {
    (elm, id) = busy_february()
    close_it = closing(elm.ann, elm.id, id)
    leave = Server.nights.set_away(elm.id, true, february(1, 20))
    closer = each(0, 1)
    replies = simulate(only: [], () => tasks.map_index(2, i => {
      if i == closer { elm.ann.post_call(close_it) } else { elm.cy.post_call(leave) }
    }))

    is_closed = elm.bo.send(Server.statements.list(elm.id))[0].is_closed
    expect is_closed == (replies[closer].status() == 200) and replies[1 - closer].status() == 200
    expected = if is_closed {
      "Ann 52.00, Bo 37.00, Cy 61.00"
    } else {
      "Ann 66.00, Bo 46.00, Cy 38.00"
    }

    expect amounts(elm.bo, elm.id, id).join(", ") == expected
  })
}

test "a bill is closed once and in full, even if the server crashes or its disk fails"
    with scenarios {
  play(() => {
    (elm, id) = busy_february()
    close_it = closing(elm.ann, elm.id, id)
    same_call = elm.ann.with_header("idempotency-key", "closing")
    _ = simulate(() => same_call.post_call(close_it))
    same_call.send(close_it)
    expect elm.bo.send(Server.statements.list(elm.id)).map(it => it.is_closed) == [true]
    expect amounts(elm.bo, elm.id, id) == ["Ann 52.00", "Bo 37.00", "Cy 61.00"]
  })
}

test "a bill is added once, whatever the network does" with scenarios, test_tabs {
  play(() => {
    (ann, house) = start_house()
    tab = ann.open_tab("/")
    tab.click("Add a bill")
    fill_in(tab, ("2027-02-01", "2027-02-01"), "5", "5")
    tab.set_network(each(:lost_request(1), :lost_reply(1), :repeat(5s)))
    tab.click("Add")
    wait(45s)
    expect ann.send(Server.statements.list(house)).size == 1 and not tab.is_visible("New bill")
  })
}

test "a correction doesn't overwrite one from another device unasked" with scenarios, test_tabs {
  play(() => {
    (elm, id) = busy_february()
    address = "/houses/{elm.id}/bills/{id}"
    (laptop, phone) = (elm.ann.open_tab(address), elm.ann.open_tab(address, browser: "phone"))
    laptop.click("Edit")
    phone.click("Edit")
    laptop.type("Fixed charge", "60")
    phone.type("Fixed charge", "90")
    laptop.click("Save")
    phone.click("Save")
    expect phone.has_text(css("dialog"), "while you were editing")
    expect amounts(elm.bo, elm.id, id) == ["Ann 62.00", "Bo 47.00", "Cy 71.00"]
  })
}
