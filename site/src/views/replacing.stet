// The question that's asked before another study takes the place of the analyst's own.
import widgets/dialog

pub fn confirm(question: Str, accept: Str) -> Bool {
  await dialog.confirm(
    question,
    detail: "It will replace the one that you’re working on. To keep both, copy a link to yours first.",
    accept: accept,
    decline: "Keep mine",
  )
}
