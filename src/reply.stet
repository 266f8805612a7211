// One request to a service, and its reply. The HTTP client drops the headers of a reply whose body
// it can't read or decompress, so both are done here, to keep any wait that they ask for.
import error
import gzip
import time
import web
import ./allowance { request_timeout }

// `headers` is empty if none arrived.
pub data Reply { outcome: web.SendResult, headers: web.Headers = web.Headers {} }

pub const max_body = 1 << 30

const request = web.Request {
  // On a connection that's reused, the client may send a GET twice without saying so.
  headers: [("accept", "application/json"), ("accept-encoding", "gzip"), ("connection", "close")],
  timeout: request_timeout,
  max_body,
  truncate_body: true,          // This keeps the headers of an error whose body breaks off.
  allow_close_delimited: true,  // A page that's cut short isn't JSON, so it can't pass for whole.
}

pub fn get(api: web.Client, path: Url) -> Reply {
  claim web.Client.open.calls.size == 1

  // It has the headers of a 2xx whatever becomes of the body, and any other result as it came.
  claim every web.Client.open(_, _, _, _) returned call { result.headers == call.response.headers }
  claim every web.Client.open(_, _, _, _) failed other {
    result.outcome == other
      and if other is :response(response) { result.headers == response.headers }
  }

  var call = api.open(path, request, time_limit: request_timeout) catch outcome {
    :response(response) = outcome else return Reply { outcome }
    return Reply { outcome, headers: response.headers }
  }

  headers = call.response.headers
  Reply { outcome: read_body(edit call), headers }
}

fn read_body(edit call: web.Call) -> web.SendResult {
  var body = List<u8>(), piece = List<u8>()
  while call.next(edit piece) catch failure { return failure } { body.extend(piece) }

  response = call.response
  if response.header("content-encoding")?.lower_ascii() is some("gzip" | "x-gzip") {
    body = gzip.decompress(body, max_output: max_body) catch e {
      return if e is :too_big {
        :too_large(response.status, :decompressed)
      } else {
        :truncated(response.status, :bad_gzip)
      }
    }
  }

  // The headers are left out, since they'd say that the body is still compressed.
  :response(web.Response { ..response, body, headers: web.Headers {} })
}

pub fn Reply.verdict(self) -> error.Verdict<web.Response> { web.verdict(request, @outcome) }

// A wait until a date is by the service's clock, which the Date header gives.
pub fn Reply.longest_wait(self, now: Moment) -> Duration? {
  service_now = time.parse_http(@headers.get("date") else "", now) else now
  @headers.all("retry-after")
    .filter_map(value => time.parse_retry_after(value, service_now, limit: forever))
    .max()
}
