// The meter is the service that measures a program. README.md says what it's sent.
import json { Json }
import settings
import web
import ./loudness { Reading }

// `slots` is how many measurements this copy of the server asks for at once.
pub data Meter { api: web.Client, timeout: Duration, slots: Int }

pub fn from_settings() -> Meter {
  api = web.from_env(url: "METER_URL", bearer: "METER_TOKEN")
  timeout = settings.duration("METER_TIMEOUT") else 1h
  if timeout < 1s {
    fail settings.invalid("METER_TIMEOUT", "it's under a second")
  }

  Meter { api, timeout, slots: settings.int("METER_SLOTS", min: 1, max: 512) else 4 }
}

pub type Answer = measured(Reading) | failed(why: Text)

data Order is Json { reference: Text }

pub fn Meter.measure(self, reference: Str, key: Str) -> Answer {
  sent = @api.send("/measurements", web.Request {
    method: "POST",
    headers: [("idempotency-key", key)],
    body: :json(json.encode(Order { reference })),
    timeout: @timeout,
    max_body: 1 << 20,
  })

  :response(response) = sent else return :failed("no answer from the meter: {sent.describe()}")
  if not (200 <= response.status <= 299) { return :failed("the meter answered {response.status}") }
  reading = json.decode<Reading>(response.body) catch _ {
    return :failed("the meter's answer isn't a valid reading")
  }

  :measured(reading)
}
