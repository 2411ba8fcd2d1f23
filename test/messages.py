#!/usr/bin/env python3
# Has each server go wrong in many ways, over real sockets, and checks that the built program says
# what's wrong just once, in a user's words. It needs openssl, to make a certificate.
import gzip
import json
import os
import re
import socket
import ssl
import subprocess
import tempfile
import threading
from contextlib import contextmanager, suppress

TOKEN = "open-sesame"
GROUP = {"robots": [1], "score": {"tasks": {"cargo": 3}, "penalty_points": 0}}
ANSWERS = {
    "RESULTS": {"tasks": ["cargo"], "results": [{"match": 1, "play": 1, "revision": 0, "groups": [GROUP]}]},
    "SCOUTING": {"notes": [{"scout": "Ana", "match": 1, "robot": 1, "tasks": {}}]},
}

# Code in quotes, a name such as Network.trust or max_body, or advice about a field's declaration.
PROGRAMMERS_WORDS = r"`|\b[A-Z][a-z]+\.[a-z]|[a-z]_[a-z]|default|send null"

# Stet's runtime warns of a failed handshake by itself, and a program can't turn that off.
RUNTIME_WARNING = r"Tls\b"


def response(body=b"", status=200, header="X: y"):
    return f"HTTP/1.1 {status} X\r\nConnection: close\r\nContent-Length: {len(body)}\r\n{header}\r\n\r\n".encode() + body


def as_json(value):
    return json.dumps(value).encode()


@contextmanager
def serving(reply, tls=None):
    """Answers every call with these bytes. With None, it refuses connections."""
    def answer():
        while True:
            try:
                connection, _ = listener.accept()
            except OSError:
                return
            with suppress(OSError), tls.wrap_socket(connection, server_side=True) if tls else connection as call:
                call.recv(65536)
                call.sendall(reply)

    answering = threading.Thread(target=answer, daemon=True)
    with socket.socket() as listener:
        listener.bind(("127.0.0.1", 0))
        if reply is not None:
            listener.listen()
            answering.start()
        yield f"{'https' if tls else 'http'}://127.0.0.1:{listener.getsockname()[1]}"
        if reply is not None:
            # A thread that outlived its socket could answer the next server's calls, on the same descriptor.
            listener.shutdown(socket.SHUT_RDWR)
            answering.join()


def run(server, url, **settings):
    """Runs the program with `server` at this address, while the other one works."""
    other, = set(ANSWERS) - {server}
    with serving(response(as_json(ANSWERS[other]))) as other_url:
        env = {f"{server}_URL": url, f"{server}_TOKEN": TOKEN, f"{other}_URL": other_url, **settings}
        done = subprocess.run([os.environ["PROGRAM"], "e", "--team", "1"], env=env, capture_output=True, encoding="utf-8")
    assert TOKEN not in done.stdout + done.stderr, done
    return done


def expect_message(server, url, words, exit_code=3, **settings):
    done = run(server, url, **settings)
    lines = [line for line in done.stderr.splitlines() if not re.match(RUNTIME_WARNING, line)]
    assert (done.returncode, done.stdout, len(lines)) == (exit_code, "", 1), done
    assert lines[0].startswith("real-share: ") and words in lines[0], (words, done)
    assert not re.search(PROGRAMMERS_WORDS, lines[0].replace("penalty_points", "")), done
    assert ("--no-notes" in lines[0]) == (server == "SCOUTING" and exit_code == 3), done


def expect_report(server, url, **settings):
    done = run(server, url, **settings)
    assert (done.returncode, done.stderr) == (0, "") and done.stdout.startswith("1 match scored"), done
    return done.stdout


def faulty_answers_are_explained(server):
    good, huge = as_json(ANSWERS[server]), b" " * (17 << 20)
    redirect = f"isn't followed. Check the address in {server}_URL"
    for reply, words in [
        *((response(b"", status, f"Location: /?{TOKEN}"), redirect) for status in (301, 302, 303, 307, 308)),
        (response(b"moved", 301)[:-1], redirect),
        (response(huge, 301), redirect),
        *((response(TOKEN.encode(), status), str(status)) for status in (304, 400, 401, 403, 404, 429, 500, 503)),
        (response(huge, 404), "404"),
        (response(b"sorry", 500)[:-1], "500"),
        (None, "refused"),
        (b"", "closed"),
        (b"hello\r\n\r\n", "HTTP"),
        (response(good)[:-1], "incomplete"),
        (b"HTTP/1.1 200 OK\r\nTransfer-Encoding: chunked\r\n\r\nzz\r\n", "incomplete"),
        (b"HTTP/1.0 200 OK\r\n\r\n" + good[:-1], "may be incomplete"),
        (response(huge), "16 MiB"),
        (response(gzip.compress(huge), header="Content-Encoding: gzip"), "16 MiB"),
        (response(good, header="X: " + "y" * 300_000), "too large"),
        (response(good, header="Content-Encoding: gzip"), "damaged"),
        (response(b"\x1b\x03", header="Content-Encoding: br"), "compressed"),
        (response(gzip.compress(b"<html>"), header="Content-Encoding: gzip"), "JSON"),
        *((response(body), "JSON") for body in (b"", b"<html>", b"[]", b"{}", b'{"x": NaN}', b'{"x": "\xff"}')),
    ]:
        with serving(reply) as url:
            expect_message(server, url, words)


def with_a_null(value, path=""):
    """Yields each place in the value, and the value with a null there."""
    yield path, None
    if isinstance(value, dict):
        for name in value:
            for place, inner in with_a_null(value[name], f"{path}.{name}".lstrip(".")):
                yield place, {**value, name: inner}
    elif isinstance(value, list):
        for place, inner in with_a_null(value[0], f"{path}[0]"):
            yield place, [inner]


def every_null_is_named(server):
    for place, answer in with_a_null(ANSWERS[server]):
        with serving(response(as_json(answer))) as url:
            if place.startswith("notes[0]"):
                line = " ".join(f"Note 1 in the list can't be read: {place[len('notes[0].'):]} is null.".split())
                assert expect_report(server, url).endswith(f"  {line}\n"), place
            elif place.endswith(".score"):  # That's a match with no score.
                assert run(server, url).returncode == 0
            else:
                expect_message(server, url, f": {place or 'the response'} is null")


def wrong_settings_are_named(server):
    expect_message(server, "http://far.invalid", f"{server}_TOKEN needs an https address", 2)
    for url in "far.invalid", f"https://me:{TOKEN}@far.invalid", "https://far.invalid/../a":
        expect_message(server, url, f"{server}_URL", 2)
    for token in f"Bearer {TOKEN}", f" {TOKEN}":
        expect_message(server, "https://far.invalid", f"{server}_TOKEN", 2, **{f"{server}_TOKEN": token})


def self_signed(folder):
    """Returns a server's TLS settings, and the path of its certificate."""
    key, certificate = f"{folder}/key.pem", f"{folder}/certificate.pem"
    subprocess.run(
        ["openssl", "req", "-x509", "-newkey", "rsa:2048", "-nodes", "-keyout", key, "-out", certificate,
         "-subj", "/CN=test", "-addext", "subjectAltName=IP:127.0.0.1"],
        check=True, capture_output=True,
    )
    tls = ssl.SSLContext(ssl.PROTOCOL_TLS_SERVER)
    tls.load_cert_chain(certificate, key)
    return tls, certificate


def https_is_explained(server, tls, certificate):
    good = as_json(ANSWERS[server])
    with serving(response(good), tls) as url:
        expect_message(server, url, "SSL_CERT_FILE")
        expect_report(server, url, SSL_CERT_FILE=certificate)
        expect_message(server, url, "SSL_CERT_FILE", SSL_CERT_FILE=f"{certificate}.missing")
        expect_message(server, url.replace("127.0.0.1", "localhost"), f"{server}_URL", SSL_CERT_FILE=certificate)
    with serving(response(good)) as url:
        expect_message(server, url.replace("http", "https"), f"{server}_URL")


def unusual_answers_are_read(server, tls, certificate):
    """One ends when its connection closes, and one is compressed. Each comes by http and by https."""
    good = as_json(ANSWERS[server])
    for reply in b"HTTP/1.0 200 OK\r\n\r\n" + good, response(gzip.compress(good), header="Content-Encoding: gzip"):
        for secured in None, tls:
            with serving(reply, secured) as url:
                expect_report(server, url, SSL_CERT_FILE=certificate)


with tempfile.TemporaryDirectory() as temporary:
    tls_settings, certificate_path = self_signed(temporary)
    for name in ANSWERS:
        faulty_answers_are_explained(name)
        every_null_is_named(name)
        wrong_settings_are_named(name)
        https_is_explained(name, tls_settings, certificate_path)
        unusual_answers_are_read(name, tls_settings, certificate_path)
