// Ways to hand the quote to someone else, and to open one that they've sent.
import browser
import icons { Icon }
import router
import widgets/toasts
import ../current
import ../last_save
import ../saving
import ../spreadsheet
import ../study { Study }
import ./replacing
import ./top_bar

pub view ShareButtons() {
  <div class="row screen-only">
    <button class="small" on.click={await copy_link()}><Icon name={icons.link}/>"Copy link"</button>
    <button class="small" disabled={current.priced is none} on.click={download()}>
      <Icon name={icons.download}/>"Download CSV"
    </button>
    <button class="small" on.click={Window.print()}><Icon name={icons.printer}/>"Print"</button>
  </div>
}

fn copy_link() {
  link = saving.to_link(browser.window.location.href, current.study) else {
    toasts.show(
      "This quote is too large for a link. Shorten its names, and try again.",
      kind: :error,
    )
    return
  }

  if await Clipboard.write(link) {
    toasts.show("Copied a link to the quote as it is now.", kind: :success)
  } else {
    toasts.show("This browser wouldn’t copy the link.", kind: :error)
  }
}

fn download() {
  Files.download(File([spreadsheet.of(current.study)], "survey-quote.csv"))
}

// The last link that was opened here, until the study is changed from outside.
var opened_link: Study? = none

task watch_address {
  restart on router.fragment()

  code = router.fragment().strip_prefix(saving.link_prefix) else return
  read = saving.from_link_code(code)

  // If the link stayed in the address, a reload would bring it back over any later work.
  router.replace("/")
  if read is some(shared) {
    open_link(shared)
  } else {
    toasts.show("That link is damaged, so your quote is unchanged.", kind: :error)
  }
}

// A link can be overwritten just after it opens, by a study that it couldn't yet see.
task watch_opened_link {
  restart on current.outside_changes

  if @opened_link == current.study { return }
  shared = @opened_link.take() else return
  match last_save.cause() {
    :crash => open_link(shared)
    :rival_link => open_link(shared, must_ask: true)  // Else the two could take turns forever.
    :analyst => {}
  }
}

action open_link(shared: Study, must_ask: Bool = false) {
  restart if running

  @opened_link = none
  asks = current.would_lose_work(shared) or must_ask
  if asks {
    // The question would be declined unseen if New's were open, or if the dialog had yet to hear of
    // the change of address, which it takes for Back.
    top_bar.start_from.stop()
    await sleep(0ms)
    if not await replacing.confirm("Open the shared quote?", "Open it") { return }
  }

  current.replace(shared, is_unasked_link: not asks)
  @opened_link = shared
}
