import test_tabs { css, open_tab }
import server/scenarios
import ./account { join_by_form }
import ./main { play }

test "someone joins and starts a house" with scenarios, test_tabs {
  play(() => {
    tab = open_tab("/")
    join_by_form(tab, "Ann")
    tab.type("House name", "Elm Street")
    tab.type("Your first night there", "2027-01-01")
    tab.click("Start the house")
    expect tab.texts(css(".person")) == ["Ann (you) From Jan 1, 2027"]
    tab.visit("/houses")
    expect tab.texts(css("main li")) == ["Elm Street"]
  })
}
