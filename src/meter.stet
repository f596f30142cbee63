// The meter is the service that measures a program. README.md says what it's sent.
import json { Json }
import settings
import web
import ./loudness { Reading }
import ./meter_failure { Failure }

// `slots` is how many measurements this copy of the server asks for at once.
pub data Meter { api: web.Client, timeout: Duration, slots: Int }

pub fn from_settings() -> Meter {
  api = web.from_env(url: "METER_URL", bearer: "METER_TOKEN")
  timeout = settings.duration("METER_TIMEOUT") else 1h
  if timeout < 1s {
    fail settings.invalid("METER_TIMEOUT", "it's under a second")
  }

  Meter { api, timeout, slots: settings.int("METER_SLOTS", min: 1, max: 512) else 4 }
}

pub type Answer = measured(Reading) | failed(Failure)

data Order is Json { reference: Text }

pub fn Meter.measure(self, reference: Str, key: Str) -> Answer {
  answer_for(reference, @api.send("/measurements", web.Request {
    method: "POST",
    headers: [("idempotency-key", key)],
    body: :json(json.encode(Order { reference })),
    timeout: @timeout,
    max_body: 1 << 20,
  }))
}

fn answer_for(reference: Str, sent: web.SendResult) -> Answer {
  if sent.status() is some(status) and not (200 <= status <= 299) {
    return :failed(:bad_status(status))
  }

  match sent {
    :response(response) => reading_for(reference, response.body) catch _ { :failed(:bad_reading) }
    :too_large(_, _) => :failed(:bad_reading)
    // That includes a 2xx that broke off, since its reading may be had by asking again.
    else => :failed(:no_answer(sent.describe()))
  }
}

// An answer may say which program it's for.
data Labeled is Json { reference: json.RawJson? }

fn reading_for(reference: Str, body: [u8]) -> Answer {
  if json.decode<Labeled>(body).reference is some(label)
      and label.text() != "null"
      and not (json.try_decode<Text>(label.text()) is some(named) and named == reference) {
    return :failed(:wrong_reference)
  }

  :measured(json.decode<Reading>(body))
}

expect answer_for("a", :truncated(500, :stalled)) is :failed(:bad_status(500))
expect answer_for("a", :truncated(200, :stalled)) is :failed(:no_answer(_))
expect answer_for("a", :lost(:no_response)) is :failed(:no_answer(_))
