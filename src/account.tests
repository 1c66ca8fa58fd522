// Scenes get their users from `joined`, `signed_in` and `join_by_form`, and from people.tests.
import test_tabs { BrowserTab, css, open_tab }
import server/scenarios {
  Checkpoint, Reply, TestClient, anonymous, as_user, becomes_true, checkpoint, last_as_reply, wait,
}
import ./main { play, play_with_admin }
import ./people { invited }

// `Server.FILE.NAME(…)` makes the call that the page would. A client's `send` sends it and returns
// the result, or fails as it would on the page. `post_call` returns the whole reply.
pub fn joined(name: Str) -> TestClient {
  if anyone_may_join { joined_at(name, name) } else { invited(name).0 }
}

// `mailbox` is the part of their address before the @.
pub fn joined_at(mailbox: Str, name: Str) -> TestClient {
  since = checkpoint()
  _ = post_join(mailbox, name, none)
  as_user(mailbox).with_login(post_join(mailbox, name, mailed_code(mailbox, since)))
}

fn post_join(mailbox: Str, name: Str, code: Text?) -> Reply {
  anonymous().post_call(Server.account.join(name, "{mailbox}@example.com", "a-password", code))
}

// Returns the code in the newest mail to them, which starts with that or with a link that ends in
// it.
pub fn mailed_code(name: Str, since: Checkpoint) -> Text {
  to_them: Text = "MAIL {name.lower_ascii()}@example.com"
  expect becomes_true(20s, () => not since.outgoing_calls(to_them).is_empty())
  line = copy last_as_reply(since.outgoing_calls(to_them)).body.lines()[0]
  Text(line.cut('#').1 else line)
}

// The settings in `play` add an admin, who is `signed_in("admin")`.
pub fn signed_in(name: Str) -> TestClient {
  signing_in = Server.account.sign_in("{name}@example.com", "a-password")
  as_user(name).with_login(anonymous().post_call(signing_in))
}

pub fn join_by_form(tab: BrowserTab, name: Str) {
  if not anyone_may_join {
    _ = invited(name)
    return sign_in_by_form(tab, name, "a-password")
  }

  tab.click("Create an account")
  tab.type("Email", "{name}@example.com")
  tab.type("Name", name)
  tab.type("Password", "a-password")
  since = checkpoint()
  tab.click("Join")
  tab.type("Code", mailed_code(name, since))
  tab.click("Join")
}

pub fn sign_in_by_form(tab: BrowserTab, name: Str, password: Str) {
  tab.type("Email", "{name}@example.com")
  tab.type("Password", password)
  tab.click("Sign in")
}

test "signing in takes the right password, which its owner can change" with scenarios, test_tabs {
  play(() => {
    (_, tab) = (joined("ann"), open_tab("/"))
    sign_in_by_form(tab, "ann", "a-wrong-one")
    expect tab.is_visible("Those details don't match an account.")
    sign_in_by_form(tab, "ann", "a-password")
    tab.visit("/account")
    tab.type("Current password", "a-password")
    tab.type("New password", "another-password")
    tab.click("Change password")
    expect tab.is_visible("Your password has been changed.")
  })
}

test "nobody joins without the code that was mailed to their address" with scenarios {
  play(() => {
    since = checkpoint()
    _ = post_join("ann", "ann", none)
    code = if anyone_may_join { mailed_code("ann", since) } else { "" }
    refusal = if anyone_may_join { "That code is wrong" } else { "You need an invitation" }
    expect post_join("bo", "bo", code).contains(refusal)
    expect anonymous().send(Server.account.sign_in("bo@example.com", "a-password")) fails _
  })
}

test "an address that can't be invited to a film can't join, and is mailed no code" with scenarios {
  play(() => {
    since = checkpoint()
    reply = post_join("zoë", "Zoë", none)
    wait(1m)
    expect reply.status() == 400 and reply.contains("can't be invited to a film")
    expect since.outgoing_calls("MAIL").is_empty()
  })
}

test "the form for joining says why an address is refused" with scenarios, test_tabs {
  play(() => {
    (tab, since) = (open_tab("/"), checkpoint())
    tab.click("Create an account")
    (typed, reason) =
      each(("zoë@example.com", "ë"), ("z%oe@example.com", "can't be invited to a film"))
    tab.type("Email", typed)
    tab.type("Name", "Zoe")
    tab.type("Password", "a-password")
    tab.click("Join")
    wait(1m)
    expect tab.texts(css(".field-error")).any(text => text.contains(reason))
    expect since.outgoing_calls("MAIL").is_empty() and not tab.is_visible("Code")
  })
}

test "an account that already has such an address can sign in, and reset its password"
    with scenarios, test_tabs {
  play_with_admin("zoë", () => {
    (tab, since) = (open_tab("/forgot-password"), checkpoint())
    tab.click("Send a link")
    expect tab.is_visible("Enter an email address.")
    tab.type("Email", "zoë@example.com")
    tab.click("Send a link")
    expect becomes_true(20s, () => not since.outgoing_calls("MAIL").is_empty())
    tab.visit("/")
    sign_in_by_form(tab, "zoë", "a-password")
    expect tab.is_visible("No films yet")
  })
}
