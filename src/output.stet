// Writes the worker's output in tasks of its own. So a reader that falls behind, or a terminal
// that's on hold, delays no probe and no save.
import exec
import io
import net
import queue { Queue, Request, Response }
import system
import tasks

// How long the readers get to take what's left, once the work is over.
const last_call = 1s

// Keeps a log that nobody reads from filling the memory. The record has every reading anyway.
const max_unread_log_lines = 100_000

pub locked port Outbox = Backlog { to_print, to_log }

pub type Backlog { unprinted: Queue<Text>, unlogged: Queue<LogLine> }

pub fn Backlog.new() -> Backlog {
  Backlog { unprinted: Queue.new(system.no_limit), unlogged: Queue.new(max_unread_log_lines) }
}

fn Backlog.to_print(edit self, take request: Request<Text>) -> Response<Text> {
  @unprinted.handle(request)
}

fn Backlog.to_log(edit self, take request: Request<LogLine>) -> Response<LogLine> {
  @unlogged.handle(request)
}

fn unprinted(take request: Request<Text>) -> Response<Text> { Outbox.to_print(request) }
fn unlogged(take request: Request<LogLine>) -> Response<LogLine> { Outbox.to_log(request) }

// Queues a line for standard output.
pub fn print(take line: Text) {
  if not queue.try_put(unprinted, line) { panic("the queue is open, and has no limit") }
}

// Queues a line for standard error, or drops it if too many are waiting.
pub fn log(take line: LogLine) { _ = queue.try_put(unlogged, line) }

// Queues what's written to `Log`, as a library does when it has waited long for a lock.
pub data QueuedLog {}

pub QueuedLog is Log {
  fn line(self, line: LogLine) { log(copy line) }
  fn record(self, record: system.LogRecord) { log(record.text()) }
  fn is_enabled(self, _level: system.LogLevel) -> Bool { true }
}

// What became of the lines for standard output.
pub type Delivery = printed | lost | closed

// Runs `work`, and writes what it prints and logs. A closed standard output cancels it.
pub fn written_during<E>(work: fn() fails E) -> Delivery {
  (_, delivery) = tasks.all(
    () => {
      work()
      queue.close(unprinted)
      queue.close(unlogged)
      _ = tasks.sleep(last_call)
      tasks.cancel_siblings()
    },
    () => {
      (printed, _) = tasks.all(print_queued, log_queued)
      tasks.cancel_siblings()
      printed
    },
  )

  delivery
}

fn print_queued() -> Delivery {
  var delivery = Delivery.printed
  while queue.pop(unprinted) is :ok(line) {
    io.write_stdout("{line}\n") catch e {
      if e.reason is :closed {
        tasks.cancel_siblings()
        return :closed
      }

      log("a certificate is in the record, but couldn't be printed: {e}")
      delivery = :lost
    }
  }

  if tasks.is_canceled() { :lost } else { delivery }
}

fn log_queued() {
  // `Log.line` blocks every task while the stream is full, so it's only the last resort.
  stream = Exec.standard_stream(:error)
  while queue.pop(unlogged) is :ok(line) {
    if stream is :ok(conn) { _ = Net.write(conn, "{line}\n") } else { Log.line(line) }
  }
}
