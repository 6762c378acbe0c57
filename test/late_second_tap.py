#!/usr/bin/env python3
"""A double tap on Ask acts once, even if its second half is heard late, as on a slow phone.

Asking scrolls a card's Remove under the pointer, and Stet drops a second tap for only half a
second. A page test can't put time between the two taps, so this drives the built page.
"""
import functools, http.server, json, os, shutil, signal, subprocess, sys, tempfile, threading, time

chromium = os.environ.get("CHROME_PATH") or os.environ.get("CHROME") or shutil.which("chromium")
if not chromium:
    open(os.environ["SKIP_FILE"], "w").write("Chromium wasn't found")
    sys.exit()

signal.signal(signal.SIGALRM, lambda *_: sys.exit("it took too long"))
signal.alarm(120)
files = functools.partial(http.server.SimpleHTTPRequestHandler, directory=os.environ["SITE"])
server = http.server.ThreadingHTTPServer(("127.0.0.1", 0), files)
threading.Thread(target=server.serve_forever, daemon=True).start()
profile = tempfile.mkdtemp()
flags = ["--headless", "--no-sandbox", "--remote-debugging-pipe", f"--user-data-dir={profile}"]
browser = subprocess.Popen(
    ["sh", "-c", 'exec "$@" 3<&0 4>&1 >&2', "sh", chromium, *flags],
    stdin=subprocess.PIPE, stdout=subprocess.PIPE,
)
session = {}


def call(method, **params):
    message = {"id": 1, "method": method, "params": params, **session}
    browser.stdin.write(json.dumps(message).encode() + b"\0")
    browser.stdin.flush()
    while True:
        text = b""
        while (byte := browser.stdout.read(1)) != b"\0":
            text += byte or sys.exit("Chromium has quit")
        if "id" in (reply := json.loads(text)):
            return reply.get("result", {})


def run(code):
    return call("Runtime.evaluate", expression=code, returnByValue=True).get("result", {}).get("value")


def wait_for(code):
    while not run(f"!!({code})"):
        time.sleep(0.05)


# The events are made in the page, since Chromium's own count of taps would depend on the load here.
def tap(x, y, count):
    options = {"bubbles": True, "pointerType": "touch", "clientX": x, "clientY": y, "detail": count}
    for kind in ["pointerdown", "pointerup", "click"]:
        event = f"new PointerEvent('{kind}', {json.dumps(options)})"
        run(f"document.elementFromPoint({x}, {y}).dispatchEvent({event})")


try:
    target = call("Target.createTarget", url=f"http://127.0.0.1:{server.server_port}/")["targetId"]
    session["sessionId"] = call("Target.attachToTarget", targetId=target, flatten=True)["sessionId"]
    call("Emulation.setDeviceMetricsOverride", width=390, height=800, deviceScaleFactor=1, mobile=False)
    wait_for("window.ask")
    slots = [{"id": "ABCDEFG".index(letter)} for letter in "DGEBFA"]
    save = json.dumps({"last_road": 5, "attempts": [[5, {"slots": slots}]]})
    run(f"localStorage.progress = `{save}`; location.reload()")
    order = "[...document.querySelectorAll('.axle .name b')].map(b => b.textContent).join('')"
    wait_for(f"{order} == 'DGEBFA'")
    run("ask.scrollIntoView({ block: 'end' })")
    x, y = run("(box => [box.x + 60, box.y + 18])(ask.getBoundingClientRect())")
    tap(x, y, 1)
    wait_for(f"document.elementFromPoint({x}, {y}).closest('[aria-label=\"Remove F\"]')")
    time.sleep(0.8)
    tap(x, y, 2)
    time.sleep(0.3)
    assert run(order) == "DGEBFA" and run("tip.textContent"), f"the second tap left {run(order)}"

    # A tap of its own still counts.
    tap(x, y, 1)
    wait_for(f"{order} == 'DGEBA'")
finally:
    browser.terminate()
    browser.wait()
    shutil.rmtree(profile, ignore_errors=True)
