// Why a try at the meter failed.

pub type Failure = bad_status(Int) | bad_reading | wrong_reference | no_answer(cause: Text)

// Only a failure's reason is saved, so these words are all that tells a try that got no answer from
// one that got a bad one. Saved rows have them, as does `row_rules.key_follows_tries`.
const no_answer_words: Str = "no answer"

// This is saved as the item's `last_error`, and shown in the report.
pub fn Failure.reason(self) -> Text {
  match self {
    :bad_status(status) => "the meter answered {status}"
    :bad_reading => "the meter's answer isn't a valid reading"
    :wrong_reference => "the meter's answer isn't a valid reading: the reference differs"
    :no_answer(cause) => "{no_answer_words} from the meter: {cause}"
  }
}

pub fn means_no_answer(reason: Str) -> Bool { reason.starts_with(no_answer_words) }

test "a failure's reason says whether the meter answered" (failure: Failure) {
  expect means_no_answer(failure.reason()) == (failure is :no_answer(_))
}
