# Reads its input to the end. argv[1] says what it does after each read.
import os, select, sys, time
def ready(seconds=0): return select.select([0], [], [], seconds)[0]
def work(seconds, stop=lambda: False):
    end = time.thread_time() + seconds
    while time.thread_time() < end and not stop(): pass
habit = sys.argv[1]
while os.read(0, 65536):
    if habit == "work": work(0.008)
    if habit == "brief": work(0.008, ready)
    if habit == "endless":
        while not ready(): pass
    if habit == "naps":
        for _ in range(12): time.sleep(0.0002)
    if habit == "linger":
        end = time.monotonic() + 0.07
        while time.monotonic() < end and not ready(): time.sleep(0.003)
    if habit == "late" and not ready(0.05): work(0.04, ready)
os._exit(0)
