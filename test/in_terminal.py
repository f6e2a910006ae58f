# Runs a command in a terminal of its own, for terminal.sh.
import os, pty, select, signal

class Terminal:
    def __init__(self, command):
        self.command, self.printed = command, ""
        self.pid, self.master = pty.fork()
        if self.pid == 0:
            for ignored in [signal.SIGINT, signal.SIGHUP]:
                signal.signal(ignored, signal.SIG_DFL)
            os.execvp(command[0], command)

    def give_up(self, why):
        try:
            os.killpg(self.pid, signal.SIGKILL)
        except ProcessLookupError:
            pass
        raise SystemExit(f"{self.command}: {why}\n{self.printed}")

    # Returns False once nothing has the terminal open.
    def read(self):
        if not select.select([self.master], [], [], 20)[0]:
            self.give_up("it hangs")
        try:
            chunk = os.read(self.master, 4096)
        except OSError:
            return False
        self.printed += chunk.decode().replace("\r\n", "\n")
        return bool(chunk)

    def wait_for(self, text):
        while text not in self.printed:
            if not self.read():
                self.give_up(f"expected to see: {text}")

    def type(self, text):
        os.write(self.master, text.encode())

    # A code below 0 is a signal.
    def expect_end(self, code, *texts):
        while self.read():
            pass
        ended = os.waitstatus_to_exitcode(os.waitpid(self.pid, 0)[1])
        os.close(self.master)
        if ended != code:
            self.give_up(f"expected the exit code {code}, but got {ended}")
        for text in texts:
            if text not in self.printed:
                self.give_up(f"expected to see: {text}")

def inspector(script):
    return [os.environ["PROGRAM"], "-r", "rules", "-f", "out", "sh", "-c", script]

def inspect(script):
    return Terminal(inspector(script))
