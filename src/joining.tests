// Whoever gets an account has to be someone whom a film can invite.
import email { Email }
import server/scenarios { anonymous, checkpoint, last_as_reply, wait }
import ./account { joined, signed_in }
import ./films
import ./invitations
import ./main { play }
import ./people
import ./reset

with scenarios

const mailboxes: [Str] = [
  "Zoe",
  "zoë",
  "\u{212A}im",
  "z.o+e",
  "o'zoe",
  ".zoe",
  "z/oe",
  "z%oe",
  "z!oe",
  " zoe",
  "",
]

const domains: [Str] = [
  "Example.com", "müller.de", "xn--mller-kva.de", "-a.com", "10.0.0.1", "a.b.", "home",
]

test "an address gets an account exactly if a film's invitation can reach it" {
  set_time_limit(3m)
  typed: Text = "{mailboxes[each(0..mailboxes.size)]}@{domains[each(0..domains.size)]}"
  is_by_staff = each(false, true)
  play(() => {
    (eve, admin) = (joined("eve"), signed_in("admin"))
    since = checkpoint()
    reply = if is_by_staff {
      admin.post_call(Server.people.invite("Zoe", typed, :member))
    } else {
      anonymous().post_call(Server.account.join("Zoe", typed, "a-password", none))
    }

    wait(1m)
    mail = since.outgoing_calls("MAIL")
    address = Email.read(typed) else {
      expect reply.status() == 400 and mail.is_empty()
      return
    }

    line = copy last_as_reply(mail).body.lines()[0]
    if is_by_staff {
      anonymous().send(Server.reset.set_password(line.cut('#').1 else "", "a-password"))
    } else {
      anonymous().send(Server.account.join("Zoe", typed, "a-password", line))
    }

    zoe = anonymous().with_login(anonymous().post_call(Server.account.sign_in(typed, "a-password")))
    film_id = eve.send(Server.films.start("The Long Stair", :fps_24, :editor))
    eve.send(Server.invitations.send(film_id, :composer, address))
    expect zoe.send(Server.invitations.mine()).size == 1
  })
}
