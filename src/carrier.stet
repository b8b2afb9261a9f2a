// The carrier's API, which takes one segment in each POST.
import codec
import json
import sha256
import web
import ./dispatcher { Report }
import ./events { Answer }
import ./rules { Call }

pub const timeout = 10s

pub type Carrier { api: web.Client }

pub fn from_settings() -> Carrier {
  Carrier {
    api: web.Client { ..web.from_env(url: "CARRIER_URL", bearer: "CARRIER_TOKEN"), timeout },
  }
}

// Makes one attempt. Retries are the dispatcher's job, as each has to obey the rules afresh.
pub fn Carrier.send(self, call: Call) -> Report {
  claim web.Client.send.calls.size <= 1
  claim before web.Client.send(_, _, _) { is_too_late(call) returned false }

  // The log has been synced since this call was chosen, and a disk can be slow.
  if is_too_late(call) {
    return Report { id: call.id, answer: :deferred, detail: "it expired just before the call" }
  }

  // An id can be any text, of any length, and a header can't.
  key = "{codec.hex(sha256.sha256(call.id))}-{call.part}"
  body = json.encode(call)
  request = web.Request {
    method: "POST",
    headers: [("idempotency-key", key)],
    body: :json(body),
    status_only: true,
  }

  began = Clock.monotonic()
  sent = @api.send("/", request)
  retry_after = if sent is :response(response) { response.retry_after(Clock.now()) } else { none }
  Report {
    id: call.id,
    answer: answer_in(sent),
    detail: sent.describe(),
    took: Clock.monotonic() - began,
    retry_after: retry_after else 0s,
  }
}

fn is_too_late(call: Call) -> Bool {
  claim if call.part == 1 {
    last Clock.now returned now and result == (now >= call.expires)
  } else {
    not result
  }

  call.part == 1 and Clock.now() >= call.expires
}

fn answer_in(sent: web.SendResult) -> Answer {
  match sent.status() {
    some(200..=299) => :accepted
    // Only these blame the segment. A wrong token or URL mustn't throw the whole queue away.
    some(400 | 413 | 422) => :rejected
    _ if sent is :invalid(_) => :rejected
    _ if sent.shows_not_done() => :deferred
    else => :lost
  }
}
