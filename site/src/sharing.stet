// Sending a hunt to a friend.
import browser
import icons { Icon }
import widgets/dialog
import widgets/toasts
import ./address
import ./link
import ./session

// A browser may refuse, or never answer.
pub port Copier {
  put(text: Str) within 3s -> copied | refused
}

pub data BrowserCopier {}

pub BrowserCopier is Copier {
  fn put(self, text: Str) -> Copier.put {
    if await Clipboard.write(text) { :copied } else { :refused }
  }
}

// A link that the browser wouldn't copy.
var uncopied: Text? = none

action copy_link() {
  skip if running

  :hunting(hunt) = session.activity else return
  text = link.to(address.of_page(), hunt)
  if await Copier.put(text) is :copied {
    toasts.show("The link is copied. Send it to a friend!", kind: :success)
  } else {
    @uncopied = text
  }
}

pub view CopyLink() {
  if session.activity is :hunting(_) {
    <button class="copy-link" on.click={copy_link()}><Icon name={icons.link}/>"Copy link"</button>
  }
}

pub view Messages() {
  <div role="alert">
    if session.activity is :damaged_link {
      <p class="ribbon damage">
        <Icon name={icons.unlink}/>"This link is damaged, so here's a garden instead."
      </p>
    }
  </div>
  if @uncopied is some(text) {
    <dialog.Dialog aria-label="Your link" on.close={@uncopied = none}>
      <h2>"Your link"</h2>
      <p>"This browser wouldn't copy it. Copy all of it from here, and send it to a friend."</p>
      <textarea
        class="link-field"
        aria-label="Link to this hunt"
        rows="4"
        readonly
        autofocus
        value={text}
        on.mount={element.select()}
      ></textarea>
      <button class="primary" on.click={@uncopied = none}>"Back to the jelly"</button>
    </dialog.Dialog>
  }
  <toasts.ToastList/>
}
