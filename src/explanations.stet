// Why a server's answer can't be fetched or read, in a user's words. The libraries' messages often
// have advice that's meant for a programmer, so only those that have none are passed on.
import error
import web

// `setting` is the one that has the server's address. Returns none if the answer is whole, or if
// its status says enough.
pub fn of_call(sent: web.SendResult, setting: Str) -> Text? {
  if sent.status() is some(status) and status is not 200..=299 {
    if status is not 301 | 302 | 303 | 307 | 308 { return none }
    return "the server answered {status}, a redirect, which isn't followed. {check_address(setting)}"
  }

  match sent {
    :response(_) => none
    :too_large(_, :body | :decompressed) => "the response is over 16 MiB"
    :too_large(_, _) => "the response is too large"
    :truncated(_, :timed_out | :stalled | :out_of_time) => "the response didn't finish in time"
    :truncated(_, _) => "the response was incomplete or damaged"
    :not_sent(why) => of_connection(why, setting)
    :invalid(_) => "the request can't be sent. {check_address(setting)}"
    :lost(:bad_headers) => "the response isn't valid HTTP. {check_address(setting)}"
    :lost(_) => "the connection was closed or reset without a response"
    :timed_out | :canceled(_) => "no response arrived in time"
  }
}

fn check_address(setting: Str) -> Text { "Check the address in {setting}" }

fn of_connection(why: web.NotSent, setting: Str) -> Text {
  check = check_address(setting)
  match why {
    :refused(:not_listening) => "the connection was refused. {check}"
    :refused(:no_such_host) => "there's no such host. {check}"
    :refused(:lookup_failed) => "the server's name couldn't be looked up. Check your network"
    :refused(:unreachable) => "the server can't be reached. Check your network"
    :timed_out => "the connection timed out"
    :denied => "this machine doesn't allow the connection"
    :too_many => "this machine has no room for another connection"
    :untrusted(:chain) => "the server's certificate isn't trusted. "
      + "If you trust it, set SSL_CERT_FILE to a file that has it, or its issuer's"
    :untrusted(:wrong_host) => "the server's certificate is for another host. {check}"
    :untrusted(:expired_or_not_yet_valid) =>
      "the server's certificate has expired or isn't valid yet. Check this machine's clock"
    :tls_unavailable => "https can't be set up. Check that SSL_CERT_FILE, if it's set, names a "
      + "file of certificates, and that the stet-tls file is beside this program"
    :tls_mismatch => "the server's kind of https isn't supported"
    :needs_client_certificate => "the server asks for a client certificate, which isn't supported"
    :peer_closed => "the server closed the connection, or has no https there. {check}"
    else => "the connection failed. {check}"
  }
}

// `failure` is from reading a response as JSON. Only its words tell these cases from the others.
pub fn of_body(failure: error.Error) -> Text {
  (reason, field) = ("{failure.reason}", error.field_of(failure))
  if reason.contains("is compressed") { return "the response is compressed, and not with gzip" }
  if reason.contains("is null") {
    return "{if field.is_empty() { "the response" } else { field }} is null"
  }

  failure.operator_message().replace(reason, without_advice(reason))
}

// The JSON reader puts its advice in brackets.
pub fn without_advice(reason: Str) -> Text {
  (before, some(rest)) = reason.cut_text(" (") else return reason
  before + (rest.cut_last(')').1 else "")
}
