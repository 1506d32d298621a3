// The two ends of an invitation: the organizer copies its link, and the housemate opens it.
import browser
import icons { Icon }
import router
import widgets/dialog { Dialog }
import widgets/toasts
import ../../src/housemates { Person }
import ../../src/invitations
import ./layout { AccountLayout }

pub view InvitationDialog(house_id: Text, person: Person, code: Text, on.close) {
  var origin = window.location.origin

  // A browser doesn't send what follows the # to the server, so the code stays out of its logs.
  live link = "{@origin}/join#{code}"

  fn copy_link() {
    if await Clipboard.write(@link) {
      toasts.show("Link copied.", kind: :success)
    } else {
      toasts.show("The link couldn't be copied. Select it and copy it yourself.", kind: :error)
    }
  }

  fn renew() {
    await Server.invitations.renew(house_id, person.id)
    toasts.show("The old link no longer works.")
  }

  <Dialog aria-label="Invitation" on.close={on.close()}>
    <div class="stack">
      <h2>"Invite {person.details.name}"</h2>
      <p>"Send this link to them alone. It works once, and whoever uses it takes their place."</p>
      <code class="invitation-link">{@link}</code>
      <div class="row">
        <button class="ghost" on.click={await renew()}>"Make a new link"</button>
        <button class="end" on.click={on.close()}>"Done"</button>
        <button class="primary" autofocus on.click={await copy_link()}>"Copy link"</button>
      </div>
    </div>
  </Dialog>
}

view JoinScreen() at "/join" in AccountLayout {
  live code = router.fragment()
  live invitation = Server.invitations.look_at(@code)

  fn accept() {
    house_id = await Server.invitations.accept(@code)
    router.replace("/houses/{house_id}")
  }

  <title>"Your invitation"</title>
  if @invitation is some(invitation) {
    <div class="card stack">
      <h1>"Join {invitation.house_name}"</h1>
      <p>
        "There's a place here for {invitation.housemate_name}. If that's you, take it to record your nights and see your share of each bill."
      </p>
      <button class="primary" on.click={await accept()}>
        <Icon name={icons.key_round}/>"Join as {invitation.housemate_name}"
      </button>
    </div>
  } else if @invitation.failure is some(refusal) {
    <p class="alert warning">{refusal.message}</p>
    <a href="/">"Go home"</a>
  }
}
