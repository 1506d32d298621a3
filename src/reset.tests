import test_tabs { open_tab }
import server/scenarios { anonymous, checkpoint }
import ./account { code_mailed_to, joined, mailed_code, sign_in_by_form }
import ./main { play }
import ./sample_house { elm_street }

test "a mailed link replaces a forgotten password, and works once" with scenarios, test_tabs {
  play(() => {
    (old_session, tab, since) = (joined("ann"), open_tab("/"), checkpoint())
    tab.click("Forgot your password?")
    tab.type("Email", "ann@example.com")
    tab.click("Send a link")
    code = mailed_code("ann", since)

    tab.visit("/reset#{code}")
    tab.type("Password", "another-password")
    tab.click("Set password")
    tab.click("Sign in with it")
    sign_in_by_form(tab, "ann", "another-password")
    expect tab.is_visible("Your account")
    expect old_session.send(Server.account.my_name()) fails e and e.kind is :signed_out
    expect anonymous().send(Server.reset.set_password(code, "a-third-password")) fails _
  })
}

// Asks for a link, and returns the code in it.
pub fn reset_code(name: Str) -> Text {
  since = checkpoint()
  anonymous().send(Server.reset.send_link("{name}@example.com"))
  code_mailed_to("{name}@example.com", since)
}

test "a link changes only the password of the address that it was mailed to, whoever uses it"
    with scenarios {
  play(() => {
    elm = elm_street()
    user = [elm.ann, elm.cy, joined("Mal"), anonymous()][each(0..4)]
    code = reset_code("Bo")
    expect user.send(Server.reset.set_password("{code}0", "a-guessed-one")) fails e
      and e.kind is :invalid
    user.send(Server.reset.set_password(code, "another-password"))
    expect anonymous().send(Server.account.sign_in("Bo@example.com", "a-password")) fails _
    for (name, password) in [
      ("Ann", "a-password"), ("Bo", "another-password"), ("Cy", "a-password"),
      ("Mal", "a-password"),
    ] {
      anonymous().send(Server.account.sign_in("{name}@example.com", password))
    }
  })
}
