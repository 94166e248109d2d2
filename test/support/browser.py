"""Drives Chromium for a script, to see what a scene can't: paper, and where each letter is drawn."""
import base64
import contextlib
import json
import os
import shutil
import signal
import subprocess
import time

from built_server import URL

FIND_LETTERS = r"""selector => {
  const blocks = new Map(), range = document.createRange()
  const walk = document.createTreeWalker(document.querySelector(selector), NodeFilter.SHOW_TEXT)
  for (let node; node = walk.nextNode();) {
    let block = node.parentElement
    while (["inline", "contents"].includes(getComputedStyle(block).display)) block = block.parentElement
    if (!block.checkVisibility()) continue
    if (!blocks.has(block)) blocks.set(block, [])
    for (const {0: letter, index} of node.data.matchAll(/[^\s\p{Cf}]/gu)) {
      range.setStart(node, index)
      range.setEnd(node, index + letter.length)
      const box = range.getBoundingClientRect()
      blocks.get(block).push({letter, x: box.x + box.width / 2, y: box.y + box.height / 2, bottom: box.bottom})
    }
  }
  return [...blocks.values()]
}"""


def from_left_to_right(letters):
    lines = []
    for it in letters:
        if not lines or it["y"] > lines[-1][0]["bottom"]:
            lines.append([])
        lines[-1].append(it)
    return "".join(it["letter"] for line in lines for it in sorted(line, key=lambda it: it["x"]))


class Tab:
    def __init__(self, commands, replies):
        self.commands, self.replies = commands, replies
        self.sent, self.unread, self.session = 0, b"", {}
        target = self.send("Target.createTarget", url="about:blank")
        self.session = self.send("Target.attachToTarget", flatten=True, **target)

    def send(self, method, **params):
        self.sent += 1
        self.commands.write(json.dumps({"id": self.sent, "method": method, "params": params, **self.session}).encode() + b"\0")
        while True:
            while b"\0" not in self.unread:
                self.unread += self.replies.read(1 << 20) or exit("Chromium has stopped")
            message, self.unread = self.unread.split(b"\0", 1)
            reply = json.loads(message)
            if reply.get("id") == self.sent:
                assert "result" in reply, reply
                return reply["result"]

    def run(self, script):
        reply = self.send("Runtime.evaluate", expression=script, returnByValue=True)
        assert "exceptionDetails" not in reply, reply
        return reply["result"].get("value")

    def sign_in_as(self, client):
        for cookie in client.cookies:
            self.send("Network.setCookie", name=cookie.name, value=cookie.value, url=URL)

    def visit(self, path, selector="main h1"):
        self.send("Page.navigate", url=URL + path)
        self.wait_for(selector)

    def wait_for(self, selector, meanwhile=""):
        for _ in range(300):
            if self.run(f"document.querySelector({json.dumps(selector)})?.checkVisibility()"):
                return
            self.run(meanwhile)
            time.sleep(0.2)
        exit(f"{selector} didn't appear in: {self.run('document.body.innerText')}")

    def click(self, label, until):
        """Presses again until that appears, since a page is drawn before its buttons work."""
        is_it = f"it => (it.ariaLabel ?? it.textContent) == {json.dumps(label)}"
        self.wait_for(until, meanwhile=f"[...document.querySelectorAll('button')].findLast({is_it})?.click()")

    def read_drawn(self, selector):
        """Gives each block of text in there, without its spaces, as written and as drawn from left to right."""
        blocks = self.run(f"({FIND_LETTERS})({json.dumps(selector)})")
        return [("".join(it["letter"] for it in letters), from_left_to_right(letters)) for letters in blocks]

    def print_to_pdf(self, has_backgrounds):
        return base64.b64decode(self.send("Page.printToPDF", printBackground=has_backgrounds)["data"])


@contextlib.contextmanager
def open_tab():
    """Skips the script if there's no Chromium, as play.sh does."""
    chromium = shutil.which("chromium") or shutil.which("google-chrome")
    if not chromium:
        with open(os.environ["SKIP_FILE"], "w") as reason:
            reason.write("there's no Chromium")
        exit()

    # It only opens this program's page. It reads commands from descriptor 3, and replies on 4.
    flags = "--headless --no-sandbox --disable-background-networking --user-data-dir=profile --remote-debugging-pipe"
    browser = subprocess.Popen(
        ["sh", "-c", f'exec "$0" {flags} 3<&0 4>&1 </dev/null >chromium.log 2>&1', chromium],
        stdin=subprocess.PIPE,
        stdout=subprocess.PIPE,
        bufsize=0,
        start_new_session=True,
    )
    try:
        yield Tab(browser.stdin, browser.stdout)
    finally:
        os.killpg(browser.pid, signal.SIGKILL)
        browser.wait()
