// The pipeline. One task owns all the state and hands out jobs, and the workers do them.
//
// The schedule lets out no more jobs than there are workers, and each channel has room for that
// many. So neither side ever waits to send, and they can't end up waiting on each other.
import io
import queue { Queue, Request, Response }
import tasks
import ./catalog { Summary, Unread }
import ./contents { Blob, Digest }
import ./helpers { Helpers, Verdict }
import ./inbox { Inbox, Unreadable }
import ./intake { Intake }
import ./journal { Entry, Journal }
import ./passwords { Password, Passwords }
import ./schedule { Job, Limit, Schedule }
import ./store { Store }
import ./tree { Budget }

const look_interval = 2s

pub data Setup {
  inbox: Inbox,
  folder: Path,
  helpers: Helpers,
  budget: Budget,
  workers: Limit,
  queue_limit: Limit,
  retries_failures: Bool,
}

data Order { job: Job, passwords: Frozen<List<Password>> }

type Outcome =
  | taken_in(name: Text, Blob)
  | unreadable(name: Text, reason: Text)
  | tried(Digest, Verdict)

type Runner {
  setup: Setup,
  passwords: Passwords,
  journal: Journal,
  state: Intake,
  schedule: Schedule,
  unread: List<Unread> = [],
}

// Works until there's nothing left to do, and writes the catalog.
pub fn run(setup: Setup, take passwords: Passwords) -> Summary {
  store = Store.open(setup.folder)
  var runner = Runner.resume(setup, passwords)
  _ = Queue<Order>.new(setup.workers).with_handle(orders => {
    Queue<Outcome>.new(setup.workers).with_handle(
      outcomes => tasks.all(
        () => runner.coordinate(orders, outcomes),
        () => tasks.each_index(setup.workers, worker => {
          while queue.pop(orders) is :ok(order) {
            send(outcomes, perform(setup, store, worker, order))
          }
        }),
      )
    )
  })

  runner.publish()
  catalog.summarize(runner.state, runner.unread)
}

fn Runner.resume(setup: Setup, take passwords: Passwords) -> Runner {
  (saved, entries) = journal.open(setup.folder)
  (state, wanted) = journal.replay(entries, setup.budget, setup.retries_failures)
  var runner = Runner {
    setup,
    passwords,
    journal: saved,
    state,
    schedule: Schedule.new(setup.workers, setup.queue_limit),
  }

  runner.queue_all(wanted)
  runner
}

fn send<T: Owned>(channel: fn(take Request<T>) -> Response<T>, take item: T) {
  if not queue.try_put(channel, item) { panic("a channel has room for every job that's out") }
}

fn perform(setup: Setup, store: Store, worker: Int, order: Order) -> Outcome {
  match order.job {
    :open(digest, from, to) => {
      :tried(digest, setup.helpers.open(store, worker, digest, order.passwords[from..to]))
    }
    :take_in(name) => {
      blob = setup.inbox.take_in(store, worker, name) catch Unreadable(e) {
        return :unreadable(name, e.reason)
      }

      :taken_in(name, blob)
    }
  }
}

fn Runner.coordinate(
  edit self,
  orders: fn(take Request<Order>) -> Response<Order>,
  outcomes: fn(take Request<Outcome>) -> Response<Outcome>,
) {
  @look_in_inbox()
  var next_look = Clock.monotonic()
  while not tasks.is_canceled() {
    if Clock.monotonic() >= next_look or @schedule.is_idle() {
      @look_for_passwords()
      next_look = Clock.monotonic() + look_interval
    }

    while @next_job() is some(job) { send(orders, Order { job, passwords: @passwords.list }) }
    if @schedule.is_idle() { break }
    arrived = tasks.limit_waits(look_interval, () => queue.pop_many(outcomes, @setup.workers))
    if arrived is :ok(batch) { @accept(batch) }
  }

  queue.close(orders)
}

fn Runner.look_in_inbox(edit self) {
  listing = @setup.inbox.list()
  @unread = listing.unread
  for name, _ in listing.files { @schedule.add_arrival(name) }
}

fn Runner.look_for_passwords(edit self) {
  @passwords.refresh()
  @schedule.set_passwords(@passwords.list.size)
}

// Passes over files whose originals have run out of budget since they were queued.
fn Runner.next_job(edit self) -> Job? {
  loop {
    job = try @schedule.start_next()
    :open(digest, _, _) = job else return job
    if @state.wants(digest) { return job }
    @schedule.finish_opening(digest)
  }
}

// What's new is saved before it's applied, so the catalog never shows what a crash could lose.
fn Runner.accept(edit self, outcomes: [Outcome]) {
  var entries = List<Entry>()
  for outcome in outcomes {
    if @end_job(outcome) is some(entry) { entries.push(entry) }
  }

  @journal.save(entries)
  for entry in entries { @queue_all(journal.apply(edit @state, entry)) }
}

// Frees a job's slot, and returns what has to be saved of it.
fn Runner.end_job(edit self, outcome: Outcome) -> Entry? {
  match outcome {
    :taken_in(name, blob) => {
      @schedule.finish_taking_in()
      full_name = @setup.inbox.full_name(name)
      if @state.has_original(full_name, blob.digest) { none } else { :original(full_name, blob) }
    }
    :unreadable(name, reason) => {
      @schedule.finish_taking_in()
      @unread.push(@setup.inbox.unread(name, reason))
      none
    }
    :tried(digest, :locked(notes)) => {
      @schedule.finish_locked(digest)
      @state.record_lock(digest, notes)
      none
    }
    :tried(digest, :answered(answer)) => {
      @schedule.finish_opening(digest)
      :answer(digest, answer)
    }
  }
}

fn Runner.queue_all(edit self, digests: [Digest]) {
  for digest in digests { @schedule.add_file(digest) }
}

fn Runner.publish(self) {
  io.save_with("{@setup.folder}/catalog.json", add => catalog.write(@state, @unread, add))
}
