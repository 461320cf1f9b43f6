// What the hint under the copy says.
part of session

pub type Notice = too_early | awaits_enter | not_typed | too_different | new_keys(Lesson)
var notice: Notice? = none

// A refusal only lasts until the next key. Other news gives way while the line waits for Enter.
pub live hint: Notice? = if line_end.awaits_enter(@typing) and @notice != Notice.not_typed {
  :awaits_enter
} else {
  @notice
}

pub fn clear_refusal() { withdraw(:not_typed) }

// Any other notice stays.
fn withdraw(outdated: Notice) {
  if @notice == outdated { @notice = none }
}
