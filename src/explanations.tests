import web

test "however a call ends, the user is given no name from a program" (sent: web.SendResult) {
  message = of_call(sent, "ADDRESS") else return
  for word in message.replace("SSL_CERT_FILE", "").words() {
    expect not word.has('_') and not word.trim_suffix(".").has('.')
  }
}

test "advice in brackets is dropped, and the words around it are kept" {
  expect without_advice("is null (give it a default (such as this))") == "is null"
  expect without_advice("has NaN (send null), at byte 3") == "has NaN, at byte 3"
  expect without_advice("must be a list") == "must be a list"
}
