import widgets/dialog
import widgets/shortcuts
import widgets/toasts
import widgets/tooltips
import ./current
import ./opening
import ./saving
import ./views/blocks { Blocks }
import ./views/budget { BudgetPanel }
import ./views/cost_table { CostPanel }
import ./views/groups { Groups }
import ./views/interviews { Interviews }
import ./views/pool { CrowdPicture, Headline, OnePoolNote }
import ./views/rates { RateCard }
import ./views/receipt { Receipt }
import ./views/top_bar { TopBar }
import ./views/trade_off { TradeOff }

// The browser keeps one study, and Undo doesn't outlast the tab. So the analyst's own work is never
// replaced unless she has agreed to it.
claim before current.replace(opened, _) {
  opening.would_lose_work(next: opened) returned false or dialog.confirm returned true
}

// The page copies nothing but a link that's proved to open.
claim before Clipboard.write(link) { saving.to_link returned some(link) }

// A `shortcuts.Listener` would leave these keys to a field. But the browser's history has the
// typing in every field and nothing else, so it would take back the wrong step.
fn press(key: KeyEvent) {
  keys = shortcuts.keys_of(key) else return
  match keys {
    "mod+z" => current.step_back()
    "mod+shift+z" => current.step_forward()
    "mod+y" if key.ctrl => current.step_forward()
    else => return
  }

  key.prevent_default()
}

view Page() {
  <div on.keydown={press(event)} on.focusout={current.end_step()}>
    <TopBar/>
    <main>
      <Worksheet/>
      <div class="side"><Receipt/></div>
      // This comes after the quote, so that it doesn't push the total down a phone's one column.
      <CostPanel/>
      <footer>
        "This is an estimate. It assumes that groups don’t overlap, and that everyone who is invited "
        "finishes the survey. Your quote is kept only in this browser."
      </footer>
    </main>
    <dialog.ConfirmDialog/>
    <toasts.ToastList/>
    <tooltips.Tooltips/>
  </div>
}

view Worksheet() {
  <div class="work">
    if current.is_unreadable {
      <p id="unreadable" class="alert warning">
        "Your saved quote couldn’t be read, so this is an older one, or the example."
      </p>
    }
    <section class="panel" aria-label="Groups and their pool">
      <Headline/>
      <CrowdPicture/>
      <Groups/>
      <OnePoolNote/>
    </section>
    <BudgetPanel/>
    <TradeOff/>
    <Blocks/>
    <Interviews/>
    <RateCard/>
  </div>
}
