// Asks a supplier for news again and again, until it has finished or the time is up.
import cores
import json
import tasks
import web
import ./book { Book }
import ./offer { Supplier }

const interval = 500ms
const first_patience = 10s
const worrying_silence = 2s
const max_reply_bytes = 64 << 20

pub data Findings { supplier: Supplier, book: Book, outcome: Outcome }

// `out_of_time` has what was going wrong when the deadline passed, if anything was.
pub type Outcome = finished | out_of_time(Text?) | refused(Text)

// A supplier that failed, or that was in trouble at the deadline, may have had withdrawals that
// never got through.
pub fn Outcome.leaves_offers_unconfirmed(self) -> Bool {
  match self {
    :finished | :out_of_time(none) => false
    :out_of_time(some(_)) | :refused(_) => true
  }
}

pub type Progress = searching | finished

// A `passing` trouble is worth another try, after the wait that the supplier asked for. `silent`
// means that a call had been waiting for a worrying time when the deadline passed.
pub type Trouble = passing(reason: Text, wait: Duration) | lasting(Text) | silent

// `ask` makes one round of calls, and keeps what it learns. It's given the time limit for each.
pub fn poll(deadline: Duration, ask: fn(Duration) -> Progress fails Trouble) -> Outcome {
  tasks.limit_waits(deadline, () => ask_until_stopped(ask))
}

fn ask_until_stopped(ask: fn(Duration) -> Progress fails Trouble) -> Outcome {
  var last_trouble: Text? = none, patience = first_patience
  loop {
    var pause = interval
    began = Clock.monotonic()
    {
      if ask(patience) is :finished { return :finished }
      last_trouble = none
    } catch trouble {
      match trouble {
        :silent => return :out_of_time(last_trouble else "no response arrived in time")
        // Any other work that the deadline cut short says nothing about the supplier.
        _ if tasks.is_canceled() => return :out_of_time(last_trouble)
        :lasting(reason) => return :refused(reason)
        :passing(reason, wait) => {
          last_trouble = reason
          pause = max(interval, wait)

          // A call that was lost is best made again soon, but a slow supplier needs longer.
          if Clock.monotonic() - began >= patience { patience = patience * 2 }
        }
      }
    }

    if tasks.sleep(pause) is not :woke { return :out_of_time(last_trouble) }
  }
}

// Returns the reply's body. Every call to a supplier only asks, so any of them can safely be made
// again.
pub fn fetch(
  api: web.Client,
  path: Url,
  timeout: Duration,
  request: web.Request = web.Request {},
) -> List<u8> {
  call = web.Request { ..request, timeout, effect: :reads, max_body: max_reply_bytes }

  // A call that's still waiting at the deadline is ended by it. So if the deadline has passed when
  // the call returns, the supplier was silent for all the time that was left when the call began.
  // Timing the call would also count whatever delay there was in resuming this task.
  wait_until_deadline = tasks.deadline_left()
  sent = api.send(path, call)
  if tasks.is_canceled() and wait_until_deadline >= worrying_silence { fail Trouble.silent }

  match web.verdict(call, sent) {
    :done(response) => response.body
    :retry(e) | :busy(e) | :outcome_unknown(e) =>
      fail Trouble.passing(e.operator_message(), e.wait())
    :give_up(e, _) => fail Trouble.lasting(e.operator_message())
  }
}

// Reads a reply on another thread, so that however long that takes, the other supplier is still
// polled and the deadline still ends it.
pub fn read<R: Copy + Owned>(work: pure fn() -> R fails json.Error) -> R {
  done = cores.compute(work) catch e { fail unreadable("{e}") }
  done else fail unreadable("there was no time to read it")
}

// The reply may have been cut off or have come from a proxy, so the next one may be good.
pub fn unreadable(reason: Str) -> Trouble { :passing("its reply can't be used: {reason}", 0s) }
