"""Runs the built program for the scripts beside this one."""
import fcntl, os, pty, re, select, struct, subprocess, termios, time

COLUMNS = "night,species,left_found,left_new,left_scar,right_found,right_new,right_scar,shell,nested"
ENTER, ESCAPE, DOWN, END = "\r", "\x1b", "\x1b[B", "\x1b[F"
SAVE, CLEAR, REDRAW = "\x13", "\x15", "\x0c"


def run(records, *options):
    """Returns the lines that it prints. It has to succeed within a minute."""
    started = time.monotonic()
    command = [os.environ["PROGRAM"], records, *options]
    done = subprocess.run(command, check=True, capture_output=True, text=True, timeout=60)
    print(f"{time.monotonic() - started:5.2f} s  {' '.join(options)}")
    return done.stdout.splitlines()


def import_rows(records, sheet, rows):
    """Writes the rows as a sheet, imports that, and returns the report's lines."""
    with open(sheet, "w") as file:
        file.write("\n".join([COLUMNS, *rows]) + "\n")
    return run(records, "--import", sheet)


class Terminal:
    """The program on a terminal of 80 by 24 cells. It's killed at the end of the `with`."""

    def __init__(self, records):
        self.device, other_end = pty.openpty()
        fcntl.ioctl(self.device, termios.TIOCSWINSZ, struct.pack("HHHH", 24, 80, 0, 0))
        self.program = subprocess.Popen(
            [os.environ["PROGRAM"], records],
            stdin=other_end, stdout=other_end, stderr=other_end,
            env={**os.environ, "TERM": "xterm"}, start_new_session=True,
        )

    def __enter__(self):
        return self

    def __exit__(self, *_):
        self.program.kill()
        self.program.wait()

    def press(self, keys, *expected):
        """Waits for each of the expected texts to be drawn, and returns the seconds that it took."""
        started, output, screen = time.monotonic(), b"", ""
        # Only changed cells are drawn, so this asks for the whole screen.
        os.write(self.device, (keys + REDRAW if keys else "").encode())
        while not all(text in screen for text in expected):
            assert select.select([self.device], [], [], 30)[0], f"{expected!r} isn't in {screen[-3000:]!r}"
            output += os.read(self.device, 1 << 16)
            screen = " ".join(re.sub(r"\x1b\[[0-9;?]*[A-Za-z]", " ", output.decode(errors="ignore")).split())
        seconds = time.monotonic() - started
        print(f"{seconds:5.2f} s  {expected[0]}")
        return seconds

    def quit(self):
        os.write(self.device, b"q")
        while self.program.poll() is None and select.select([self.device], [], [], 2)[0]:
            os.read(self.device, 1 << 16)
        assert self.program.wait(30) == 0
