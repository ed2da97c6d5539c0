# Works for argv[1] seconds, once, on the main thread or in the background. It never spins.
import os, sys, threading, time
def work():
    end = time.thread_time() + float(sys.argv[1])
    while time.thread_time() < end: pass
def loader():
    work()
    threading.Event().wait()
if sys.argv[2] == "main": work()
else: threading.Thread(target=loader, daemon=True).start()
while os.read(0, 65536): pass
os._exit(0)
