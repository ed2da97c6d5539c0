// Helpers with known habits, for the scripts to study: helper HABIT.
#define _GNU_SOURCE
#include <fcntl.h>
#include <poll.h>
#include <pthread.h>
#include <sched.h>
#include <stdatomic.h>
#include <string.h>
#include <time.h>
#include <unistd.h>

static char buffer[65536];

static double seconds(clockid_t clock) {
  struct timespec now;
  clock_gettime(clock, &now);
  return now.tv_sec + now.tv_nsec / 1e9;
}

// Uses an exact amount of processor time, however busy the machine is.
static void work(double amount) {
  double end = seconds(CLOCK_THREAD_CPUTIME_ID) + amount;
  while (seconds(CLOCK_THREAD_CPUTIME_ID) < end) {}
}

static ssize_t take(void) { return read(0, buffer, sizeof buffer); }
static int is_ready(int timeout_ms) { return poll(&(struct pollfd){0, POLLIN, 0}, 1, timeout_ms); }

static void block(void) { while (take() > 0) {} }

static void decode(void) {
  work(0.2);
  for (ssize_t count; (count = take()) > 0;) work(0.004 + count * 20e-6);
}

static void grind(void) { for (ssize_t count; (count = take()) > 0;) work(count * 50e-6); }

static void bulk(void) {
  for (ssize_t count; (count = take()) > 0;) work(count * 5e-9);
}

static void nap(void) {
  fcntl(0, F_SETFL, O_NONBLOCK);
  for (ssize_t count; (count = take()) != 0;) if (count < 0) usleep(10000);
}

static void spin(void) {
  fcntl(0, F_SETFL, O_NONBLOCK);
  while (take() != 0) {}
}

static void *spin_once(void *unused) {
  double end = seconds(CLOCK_THREAD_CPUTIME_ID) + 0.015;
  while (!is_ready(0) && seconds(CLOCK_THREAD_CPUTIME_ID) < end) {}
  return NULL;
}

static void spin_briefly(void) { do spin_once(NULL); while (take() > 0); }

static void *tick(void *unused) { for (;;) usleep(20000); }
static void *yield(void *unused) { for (;;) sched_yield(); }

static pthread_t start(const char *name, void *(*body)(void *)) {
  pthread_t thread;
  pthread_create(&thread, NULL, body, NULL);
  pthread_setname_np(thread, name);
  return thread;
}

static void mixed(void) {
  start("button", tick);
  start("usb", yield);
  block();
}

static void delegate(void) { do pthread_join(start("waiter", spin_once), NULL); while (take() > 0); }

// A thread spins until the first byte comes, and then exits.
static void *await_lamp(void *unused) { while (!is_ready(0)) {} return NULL; }

static void lamp(void) {
  pthread_join(start("lamp", await_lamp), NULL);
  block();
}

// The header sets off one piece of work, which first waits for the lamp to warm up.
static void *calibrate(void *unused) {
  usleep(300000);
  work(0.08);
  for (;;) pause();
}

static void warm_up(void) {
  take();
  start("calibrate", calibrate);
  block();
}

// The main thread keeps the pipe empty, while the decoder falls far behind.
static int queue[2];

static void *drain_queue(void *unused) {
  for (ssize_t count; read(queue[0], &count, sizeof count) > 0;) work(count * 80e-6);
  return NULL;
}

static void read_ahead(void) {
  if (pipe(queue) != 0) _exit(1);
  pthread_t decoder = start("decoder", drain_queue);
  for (ssize_t count; (count = take()) > 0;) if (write(queue[1], &count, sizeof count) < 0) _exit(1);
  close(queue[1]);
  pthread_join(decoder, NULL);
}

int main(int count, char **arguments) {
  static const struct { const char *name; void (*run)(void); } habits[] = {
    {"block", block}, {"decode", decode}, {"bulk", bulk}, {"nap", nap}, {"spin", spin},
    {"spin-briefly", spin_briefly}, {"mixed", mixed}, {"read-ahead", read_ahead}, {"lamp", lamp},
    {"warm-up", warm_up}, {"delegate", delegate}, {"grind", grind},
  };
  for (size_t i = 0; count == 2 && i < sizeof habits / sizeof *habits; i++) {
    if (strcmp(arguments[1], habits[i].name) == 0) {
      habits[i].run();
      return 0;
    }
  }
  return 2;
}
