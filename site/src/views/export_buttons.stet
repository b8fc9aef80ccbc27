// Ways to hand the quote to someone else: a link, the CSV and paper.
import browser
import icons { Icon }
import widgets/toasts
import ../current
import ../saving
import ../spreadsheet

pub view ExportButtons() {
  <div class="row screen-only">
    <button class="small" on.click={await copy_link()}><Icon name={icons.link}/>"Copy link"</button>
    <button class="small" disabled={current.priced is none} on.click={download()}>
      <Icon name={icons.download}/>"Download CSV"
    </button>
    <button class="small" on.click={Window.print()}><Icon name={icons.printer}/>"Print"</button>
  </div>
}

fn copy_link() {
  link = saving.to_link(browser.window.location.href, current.study) else {
    toasts.show(
      "This quote is too large for a link. Shorten its names, and try again.",
      kind: :error,
    )
    return
  }

  if await Clipboard.write(link) {
    toasts.show("Copied a link to the quote as it is now.", kind: :success)
  } else {
    toasts.show("This browser wouldn’t copy the link.", kind: :error)
  }
}

fn download() {
  Files.download(File([spreadsheet.of(current.study)], "survey-quote.csv"))
}
