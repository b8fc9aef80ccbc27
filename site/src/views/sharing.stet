// Ways to hand the quote to someone else, and to open one that they've sent.
import browser
import icons { Icon }
import router
import widgets/toasts
import ../current
import ../saving
import ../spreadsheet
import ./replacing

pub view ShareButtons() {
  <div class="row screen-only">
    <button class="small" on.click={await copy_link()}><Icon name={icons.link}/>"Copy link"</button>
    <button class="small" disabled={current.priced is none} on.click={download()}>
      <Icon name={icons.download}/>"Download CSV"
    </button>
    <button class="small" on.click={Window.print()}><Icon name={icons.printer}/>"Print"</button>
  </div>
}

fn copy_link() {
  link = saving.to_link(browser.window.location.href, current.study) else {
    toasts.show(
      "This quote is too large for a link. Shorten its names, and try again.",
      kind: :error,
    )
    return
  }

  if await Clipboard.write(link) {
    toasts.show("Copied a link to the quote as it is now.", kind: :success)
  } else {
    toasts.show("This browser wouldn’t copy the link.", kind: :error)
  }
}

fn download() {
  Files.download(File([spreadsheet.of(current.study)], "survey-quote.csv"))
}

task watch_address {
  restart on router.fragment()

  if router.fragment().strip_prefix(saving.link_prefix) is some(code) { open_link(code) }
}

action open_link(code: Text) {
  restart if running

  // If the link stayed in the address, a reload would bring it back over any later work.
  router.replace("/")
  shared = saving.from_link_code(code) else {
    toasts.show("That link is damaged, so your quote is unchanged.", kind: :error)
    return
  }

  if current.would_lose_work(shared)
      and not await replacing.confirm("Open the shared quote?", "Open it") {
    return
  }

  current.replace(shared)
}
