// The example in README.md, step by step.
import test_tabs { css, open_tab }
import server/scenarios
import ./account { join_by_form }
import ./main { play }
import ./page_steps { fill_in }

test "two people split their first bill, and settle up" with scenarios, test_tabs {
  set_time_limit(2m)
  play(() => {
    anns = open_tab("/")
    join_by_form(anns, "Ann")
    anns.type("House name", "Elm Street")
    anns.type("Your first night there", "2026-11-01")
    anns.click("Start the house")
    anns.click("Add a housemate")
    anns.type("Name", "Bo")
    anns.type("First night", "2026-11-01")
    anns.click("Add")
    anns.click("Invite Bo")
    anns.click("Copy link")
    anns.click("Done")

    code = anns.copied()?.cut('#').1 else panic("she copied the link")
    bos = open_tab("/join#{code}", browser: "private")
    join_by_form(bos, "Bo")
    bos.click("Join as Bo")
    bos.click("Nights")
    bos.type("First night", "2026-11-11")
    bos.type("Last night", "2026-11-20")
    bos.click("I'm away")

    anns.click("Bills")
    anns.click("Add a bill")
    fill_in(anns, ("2026-11-01", "2026-11-30"), "30", "100")
    anns.click("Add")
    anns.click("Electricity, Nov 1 to Nov 30, 2026")
    anns.click("Close the bill")
    anns.click("Close it")
    expect anns.texts(css("tbody tr")) == [
      "A Ann 30 0 0 $15.00 $60.00 $75.00 Nothing due",
      "B Bo 20 10 0 $15.00 $40.00 $55.00 Unpaid Mark paid",
    ]

    bos.click("Bills")
    expect bos.texts(css(".debts h3")) == ["You owe Ann $55.00"]
    bos.click("Settle up with Ann")
    bos.click("Settle up")
    expect bos.count(css(".debts")) == 0
    bos.click("History")
    expect bos.texts(css("article h2, article button")) == ["Settled up with Ann", "Undo"]
  })
}
