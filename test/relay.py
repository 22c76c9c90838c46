"""Starts the built relay, for the scripts in this folder."""
import contextlib
import os
import resource
import subprocess

PORT = int(os.environ["PORT"])
OPEN_FILES = (1024, 4096)  # These are Linux's own defaults for `ulimit -Sn` and `ulimit -Hn`.


def token_of(teacher):
    return f"{teacher}-0123456789abcdef"


@contextlib.contextmanager
def running_relay(teachers):
    """Yields the relay's process once it's listening, and ends it afterwards."""
    with subprocess.Popen(
        [os.environ["PROGRAM"], "--listen", f"127.0.0.1:{PORT}"],
        env={**os.environ, "TEACHERS": ",".join(f"{it}:{token_of(it)}" for it in teachers)},
        stdout=subprocess.PIPE,
        preexec_fn=lambda: resource.setrlimit(resource.RLIMIT_NOFILE, OPEN_FILES),
    ) as server:
        try:
            assert server.stdout.readline().startswith(b"listening")
            yield server
        finally:
            server.kill()
