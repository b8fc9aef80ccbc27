// Warnings of paying for responses that see no questions.
import ../current
import ../empty_interviews
import ../study { Study }
import ../words

pub view EmptyWarnings() {
  for line in empty_interviews.of(current.study) key line.segment.slug() {
    <p class="alert warning empty-interviews">{words.empty_interviews(current.study, line)}</p>
  }
}

// This goes before the button of anything that offers other targets.
pub view MoveWarning(offered: Study) {
  if empty_interviews.after_move(current.study, offered) is some(responses) {
    <p class="warning empty-interviews">{words.moved_to_empty(responses)}</p>
  }
}
