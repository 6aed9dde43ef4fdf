// Copies a link to the marked drawing, and opens one that someone has sent.
import browser { window }
import icons { Icon }
import router
import widgets/dialog
import widgets/toasts
import ../bench
import ../rules/sharing { Shared }
import ../samples/samples

pub view ShareButton() {
  <button class="ghost" on.click={copy_link()}><Icon name={icons.link}/>"Copy link"</button>
}

fn page_address() -> Text { "{window.origin}{window.location.pathname}" }

action copy_link() {
  skip if running

  link = "{page_address()}#{sharing.pack(Shared { sample: bench.sample, study: bench.study })}"
  if await Clipboard.write(link) {
    toasts.show("Copied a link to this drawing, as it's marked now.", kind: :success)
  } else {
    toasts.show("This browser wouldn't copy the link.", kind: :error)
  }
}

// Marks from a link, which are waiting for leave to replace someone's own.
var offered: Shared? = none

task watch_the_address {
  restart on router.url

  fragment = router.fragment()
  if fragment.starts_with(sharing.prefix) { receive(fragment) }

  // Left in the address, the marks would come back at each reload. A query goes too, even a bare
  // "?", or the browser would take the next link for another page, and load it with no Undo.
  if window.location.href != page_address() {
    // A path that starts with two slashes can't be named, since it would be read as a host.
    router.replace(Href.on_this_site(window.location.pathname) else "./")
  }
}

fn receive(fragment: Str) {
  shared = sharing.unpack(fragment) else {
    toasts.show("That link is damaged, so its marks weren't opened.", kind: :error, duration: 0s)
    return
  }

  own = bench.study_of(shared.sample)
  if own == shared.study or own == samples.example(shared.sample) {
    accept(shared)
  } else {
    @offered = shared
  }
}

fn accept(shared: Shared) {
  bench.open(shared.sample)
  bench.replace_study(shared.study)
  @offered = none
}

// This isn't dialog.confirm, which takes a link that's pasted into an open tab for Back, and
// declines.
pub view ReplaceQuestion() {
  shared = @offered else return

  <dialog.AlertDialog class="confirm" aria-labelledby="replace-title" on.close={@offered = none}>
    <h2 id="replace-title">"Replace your marks on the {shared.sample.label.lower_ascii()}?"</h2>
    <p>
      "This link has different ones. Undo can bring yours back until you leave the page, "
      "or change this joint in another tab."
    </p>
    <div class="confirm-buttons">
      <button on.click={@offered = none}>"Keep mine"</button>
      <button class="primary" on.click={accept(shared)}>"Replace"</button>
    </div>
  </dialog.AlertDialog>
}
