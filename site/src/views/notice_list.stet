// The part of the quote that says when more of a group will answer than were priced.
import ../current
import ../notices { Notice }
import ../words

pub view NoticeList() {
  for notice in notices.of(current.study) key notice.group.id { <NoticeCard notice={notice}/> }
}

view NoticeCard(notice: Notice) {
  live action_label = "Raise the target to {notice.expected.with_commas()}"

  <div class="callout notice tone-{notice.group.id}">
    <p><b>"{notice.group.label()}: "</b> {words.notice(notice)}</p>
    // The second click of a double click would take the next notice, unread.
    <button
      class="small screen-only"
      aria-label="{@action_label} for {notice.group.label()}"
      on.click={if event.click_count < 2 { current.change(notice.change()) }}
    >
      {@action_label}
    </button>
  </div>
}
