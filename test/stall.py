#!/usr/bin/env python3
# Stops a real terminal's output under the built program, PROGRAM, and presses P meanwhile.
import fcntl, os, pty, re, select, struct, subprocess, termios, time

keyboard, terminal = pty.openpty()
fcntl.ioctl(terminal, termios.TIOCSWINSZ, struct.pack("HHHH", 24, 80, 0, 0))
game = subprocess.Popen(
    [os.environ["PROGRAM"], "--seed", "3"],
    stdin=terminal,
    stdout=terminal,
    env={**os.environ, "TERM": "xterm-256color"},
    start_new_session=True,
)
output = b""


def read(timeout):
    global output
    is_ready = select.select([keyboard], [], [], timeout)[0]
    if is_ready:
        output += os.read(keyboard, 65536)
    return is_ready


def text():
    return re.sub(r"\x1b\[[0-9;?]*[a-zA-Z]", "", output.decode(errors="replace"))


def beats_to_flag():
    return [bar.count("━") for bar in re.findall("[━─]{19}", text())]


def wait_until(is_ready):
    while not is_ready():
        assert read(10), f"it stopped at {text()}"


try:
    wait_until(lambda: "Press Enter to start" in text())
    os.write(keyboard, b"\r")
    wait_until(lambda: 18 in beats_to_flag())

    termios.tcflow(terminal, termios.TCOOFF)
    while read(1.5):
        pass
    before = beats_to_flag()[-1]
    os.write(keyboard, b"p")
    time.sleep(10.5)
    termios.tcflow(terminal, termios.TCOON)
    wait_until(lambda: "Paused" in text())

    output = b""
    os.write(keyboard, b"p")
    wait_until(beats_to_flag)
    after = beats_to_flag()[0]
    assert 0 <= before - after <= 2, f"the beats to the flag went from {before} to {after}"
finally:
    game.kill()
    game.wait()
