"""What the scripts in this folder share. It has no #! line, so `stet test` doesn't run it."""
import os
import subprocess
import sys
from contextlib import contextmanager
from pathlib import Path

DEMO = Path(__file__).resolve().parent.parent / "demo"
sys.path.insert(0, str(DEMO))
import controller as demo

ADDRESS = f"127.0.0.1:{os.environ['PORT']}"
LOG = Path("log")


def put_image(name, image):
    Path("images").mkdir(exist_ok=True)
    Path("images", name).write_bytes(image)


def server_command(options):
    return [os.environ["PROGRAM"], "--listen", ADDRESS, "--images", "images", *options]


@contextmanager
def server(*options):
    """Runs the server with a new LOG, and kills it afterward."""
    with LOG.open("w") as log:
        process = subprocess.Popen(server_command(options), stdout=subprocess.PIPE, stderr=log)
    try:
        assert process.stdout.readline().startswith(b"listening")
        yield process
    except BaseException:
        print(LOG.read_text(), file=sys.stderr)
        raise
    finally:
        process.kill()
        process.wait()

    assert "failed its check" not in LOG.read_text()


def run_to_exit(*options):
    """Runs a server that's meant to exit at once."""
    return subprocess.run(server_command(options), capture_output=True, text=True, timeout=60)


def flash_of(serial):
    return Path(f"flash-{serial}")


def start_controller(serial, *options):
    """Starts the demo controller on this serial number's flash."""
    command = [sys.executable, DEMO / "controller.py", ADDRESS, flash_of(serial), "--serial", serial, *options]
    return subprocess.Popen(list(map(str, command)), stdout=subprocess.PIPE, text=True)


def output_of(controller, exit_code=0):
    output, _ = controller.communicate()
    assert controller.returncode == exit_code, output
    return output.splitlines()


def run_controller(serial, *options, exit_code=0):
    return output_of(start_controller(serial, *options), exit_code)


def open_session(serial):
    """Returns a link and its token. The link is patient, so that a slow BEGIN is only sent once."""
    link = demo.Link(ADDRESS, serial)
    link.socket.settimeout(30)
    _, token = link.ask(demo.HELLO)
    return link, token
