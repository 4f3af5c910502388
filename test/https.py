#!/usr/bin/env python3
# Runs the built tool against an https server with a certificate of its own. Like many small
# servers, it ends a reply by closing the connection, with no length and no close_notify.
import os
import ssl
import subprocess

from harness import Server, case, expect, write_files


class Archive(Server):
    closes_to_end_reply = True

    def on_upload(self, call):
        if b"blurred" in call.read_body():
            return call.reply(422, b"not a scan")
        call.reply(201, b"thanks")


# Writes cert.pem, and returns the server's side of TLS.
def certify():
    subprocess.run(
        "openssl req -x509 -newkey rsa:2048 -nodes -keyout key.pem -out cert.pem -days 2 -subj /CN=archive"
        " -addext subjectAltName=IP:127.0.0.1 -addext basicConstraints=critical,CA:FALSE".split(),
        check=True,
        capture_output=True,
    )
    tls = ssl.SSLContext(ssl.PROTOCOL_TLS_SERVER)
    tls.load_cert_chain("cert.pem", "key.pem")
    return tls


@case
def files_only_go_to_a_server_whose_certificate_is_trusted():
    archive = Archive(certify())
    write_files("scans", {"a": "sharp", "b": "blurred"})
    _, summary = archive.upload("scans", "--tries", "1")
    assert summary.endswith("certificate isn't trusted\n0 sent, 0 skipped, 2 failed\n"), summary

    trust = {"SSL_CERT_FILE": os.path.abspath("cert.pem")}
    expect(archive.upload("scans", "--tries", "1", env=trust), (1, "failed b: HTTP 422: not a scan\n1 sent, 0 skipped, 1 failed\n"))
