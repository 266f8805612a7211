// Why a service gave no page that can be used, in words that say only what it did. The libraries'
// own are used where they'll do, but some name their options or have advice for a programmer.
import error
import json
import ./reply { Reply, max_body }

pub data NoPage { reason: Text }

pub fn NoPage.circle() -> NoPage { NoPage { reason: "its pages go round in a circle" } }

// The request was refused, or its reply didn't arrive whole.
pub fn NoPage.failed_request(sent: Reply, failure: error.Error) -> NoPage {
  if sent.outcome.status() is some(status) and status is 301..=303 | 307 | 308 {
    return NoPage { reason: "it answered with a redirect ({status}), which isn't followed" }
  }

  reason: Text = match sent.outcome {
    :too_large(_, :headers) => "the response's headers were too large"
    :too_large(_, :body | :decompressed) => "the response was over {max_body >> 30} GiB"
    else => failure.operator_message()
  }

  NoPage { reason }
}

// ## A reply that isn't a page

// These are the library's exact words, since its failure has nothing else to go by. Tests in
// service.tests fail if they change.
const unexpected_json = "the response isn't the expected JSON"
const start_of_advice_on_null = "workouts: {unexpected_json}: is null"
const advice_on_nan = " (send null or a string)"

// The body isn't JSON, or doesn't have a page's fields.
pub fn NoPage.unreadable_body(failure: error.Error) -> NoPage {
  message = failure.operator_message()
  if message.starts_with(start_of_advice_on_null) {
    return NoPage { reason: "{unexpected_json}: workouts is null" }
  }

  NoPage { reason: message.replace(advice_on_nan, "") }
}

// It has those fields, but its cursor or an id can't be used. This is worded like the above.
pub fn NoPage.unusable_page(failure: json.Error) -> NoPage {
  place = if failure.path.is_empty() { "" } else { "{failure.path}: " }
  NoPage { reason: "{place}{unexpected_json}: {failure.reason.unquoted()}" }
}
