// Says whether the parade is approved, and lets a director decide.
import calls
import icons { Icon }
import locale
import ../../share/parade { Parade }
import ../../share/wording
import ../../src/approval

// `is_unsaved` means that the screen shows a choice which hasn't been sent, or which the server may
// yet refuse. The revision is still the saved parade's, so an approval would be of something other
// than what's on the screen.
pub view ApprovalBar(parade: Parade, may_approve: Bool, is_unsaved: Bool = false) {
  live decision = calls.deciding_on(parade.revision)
  live procession = parade.procession()

  <div class="approval" class.given={parade.approved is not none}>
    if parade.approved is some(approved) {
      <Icon name={icons.badge_check}/>
      <p role="status">
        <strong>"Approved"</strong>" by {approved.by} on {locale.date_time(approved.at)}."
      </p>
      if may_approve {
        <button class="screen-only" on.click={await Server.approval.withdraw(@decision.seen)}>
          "Withdraw approval"
        </button>
      }
    } else {
      <Icon name={icons.hourglass}/>
      <p role="status">
        <strong>"Not approved"</strong>
        " yet, so these times may change. "
        <a class="screen-only" href="/changes">"See what has changed"</a>
      </p>
      if may_approve {
        is_too_fast = not @procession.is_walkable()
        if is_too_fast {
          <p id="too-fast-to-approve" class="refusal screen-only" role="status">
            {wording.too_fast(@procession)}
          </p>
        }
        <button
          class="primary screen-only"
          disabled={is_unsaved or is_too_fast}
          aria-describedby={if is_too_fast { "too-fast-to-approve" }}
          on.click={await Server.approval.approve(@decision.seen)}
        >
          "Approve the parade"
        </button>
      }
    }
  </div>
}
