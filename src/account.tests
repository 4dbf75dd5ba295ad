import test_tabs { css, open_tab }
import server/scenarios { anonymous, becomes_true, checkpoint }
import ./helpers { joined }
import ./main { play }
import ./page_helpers { sign_in_by_form }

test "signing in takes the right password, which its owner can change" with scenarios, test_tabs {
  play(() => {
    (_, tab) = (joined("ann"), open_tab("/"))
    sign_in_by_form(tab, "ann", "a-wrong-one")
    expect tab.is_visible("Those details don't match an account.")
    sign_in_by_form(tab, "ann", "a-password")
    tab.visit("/account")
    tab.type("Current password", "a-password")
    tab.type("New password", "another-password")
    tab.click("Change password")
    expect tab.is_visible("Your password has been changed.")
  })
}

test "a call to join is refused, with a code or without, and mails nothing" with scenarios {
  play(() => {
    since = checkpoint()
    bodies: [Str] = [
      `{"name": "Bo", "email": "bo@example.com", "password": "a-password"}`,
      `{"name": "Bo", "email": "bo@example.com", "password": "a-password", "code": "123456"}`,
    ]
    for body in bodies {
      reply = anonymous().post("/_calls/account/join", body)
      expect reply.status() == 403 and reply.contains("You need an invitation to join.")
    }

    expect not becomes_true(20s, () => not since.outgoing_calls("MAIL bo@example.com").is_empty())
    expect anonymous().send(Server.account.sign_in("bo@example.com", "a-password")) fails _
  })
}

test "an assembler gets only their own screens, until they sign out of every tab"
    with scenarios, test_tabs {
  play(() => {
    (_, tab) = (joined("ann"), open_tab("/"))
    sign_in_by_form(tab, "ann", "a-password")
    expect tab.address() == "/bench" and tab.texts(css("header nav a")) == ["Bench", "Orders"]
    tab.visit(each("/parts-room", "/stock", "/people"))
    expect tab.is_visible("You don't have permission to do that.")
    tab.click("Back to Shim Stacks")
    open_tab("/").click("Sign out")
    expect tab.is_visible("Sign in") and not tab.is_visible("Order a stack")
  })
}
