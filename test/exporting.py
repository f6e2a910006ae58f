# Shared by the exporters that the scripts write in Python.
import ctypes, os

renameat2 = ctypes.CDLL(None).renameat2

def write(path, text="data"):
    with open(path, "w") as file:
        file.write(text)

def publish(path, text="data", temporary=".tmp"):
    write(temporary, text)
    os.rename(temporary, path)

def swap(first, second):
    here, exchange = -100, 2
    assert renameat2(here, first.encode(), here, second.encode(), exchange) == 0
