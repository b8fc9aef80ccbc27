// The bar that stays at the top of the window.
import icons { Icon }
import widgets/menus
import ../current
import ../examples
import ../opening
import ../words

pub view TopBar() {
  <header class="screen-only">
    <h1><Icon name={icons.funnel}/><span>"Survey Sample Quote"</span></h1>
    <a class="running-total" href="#quote">
      if current.priced is some(priced) {
        "Quote: {words.money(priced.total)}"
      } else {
        "No price: see why"
      }
    </a>
    <div class="buttons">
      <button
        class="ghost icon"
        aria-label="Undo"
        data-tip="Undo"
        disabled={not current.can_undo}
        on.click={current.step_back()}
      >
        <Icon name={icons.undo_2}/>
      </button>
      <button
        class="ghost icon"
        aria-label="Redo"
        data-tip="Redo"
        disabled={not current.can_redo}
        on.click={current.step_forward()}
      >
        <Icon name={icons.redo_2}/>
      </button>
      <menus.Menu class="ghost">
        view label() { "New" <Icon name={icons.chevron_down}/> }
        <menus.MenuItem on.click={opening.start_from(examples.blank)}>
          "A blank survey"
        </menus.MenuItem>
        for example in examples.all key example.title {
          <menus.MenuItem on.click={opening.start_from(example)}>
            "Example: {example.title}"
          </menus.MenuItem>
        }
      </menus.Menu>
    </div>
  </header>
}
