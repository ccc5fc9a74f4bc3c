import test_tabs { css, open_tab }
import server/scenarios { anonymous }
import ./helpers/screens { sign_in_by_form }
import ./helpers/users { invited }
import ./main { play }

test "signing in takes the right password, which its owner can change" with scenarios, test_tabs {
  play(() => {
    _ = invited("ann")
    tab = open_tab("/")
    sign_in_by_form(tab, "ann", "a-wrong-one")
    expect tab.is_visible("Those details don't match an account.")
    sign_in_by_form(tab, "ann", "a-password")
    tab.visit("/account")
    tab.type("Current password", "a-password")
    tab.type("New password", "another-password")
    tab.click("Change password")
    expect tab.is_visible("Your password has been changed.")
  })
}

test "a visitor is offered only signing in and a forgotten password" with scenarios, test_tabs {
  play(() => {
    tab = open_tab("/")
    expect tab.texts(css("label")) == ["Email", "Password"]
    expect tab.texts(css("button, a"))
      == ["Charge It to the Job", "Sign in", "Forgot your password?"]
  })
}

test "a request to join is refused, with or without a code, and adds no account" with scenarios {
  play(() => {
    code: Text? = each(none, some(""), some("123456"))
    expect anonymous().send(Server.account.join("bo", "bo@example.com", "a-password", code)) fails e
      and e.kind is :forbidden
      and e.message == "You need an invitation to join."

    // This is written out, since renaming a parameter would change its field too.
    request = `{"name":"bo","email":"bo@example.com","password":"a-password","code":null}`
    expect anonymous().post("/_calls/account/join", request).contains("You need an invitation")
    expect anonymous().send(Server.account.sign_in("bo@example.com", "a-password")) fails _
  })
}
