// The pipeline. One task owns all the state and hands out jobs, and the workers do them.
//
// The schedule lets out no more jobs than there are workers, and each channel has room for that
// many. So neither side ever waits to send, and they can't end up waiting on each other.
import io
import queue { Queue, Request, Response }
import tasks
import ./arrivals { Arrivals }
import ./catalog { Summary, Unread }
import ./contents { Blob, Digest }
import ./helpers { Helpers, Verdict }
import ./inbox { Inbox, Unreadable }
import ./intake { Intake }
import ./journal { Entry, Journal }
import ./passwords { Password, Passwords }
import ./schedule { Job, Limit, Schedule }
import ./store { Store }
import ./tree { Budget }

// How often to look for new passwords and originals.
const look_interval = 2s

// How often to write the catalog while there's still work to do.
const publish_interval = 1m

pub data Setup {
  inbox: Inbox,
  folder: Path,
  helpers: Helpers,
  budget: Budget,
  workers: Limit,
  queue_limit: Limit,
  retries_failures: Bool,
  watches: Bool,
}

data Order { job: Job, passwords: Frozen<List<Password>> }

type Outcome =
  | taken_in(name: Text, Blob)
  | unreadable(name: Text, reason: Text)
  | tried(Digest, Verdict)

type Runner {
  setup: Setup,
  passwords: Passwords,
  journal: Journal,
  state: Intake,
  schedule: Schedule,
  arrivals: Arrivals = Arrivals.new(),
  // What tells whether catalog.json is out of date.
  has_news: Bool = true,
  published_unread: List<Unread> = [],
  published_at: MonotonicTime,
}

// Works until there's nothing left to do or, if it's watching, until the task is canceled.
pub fn run(setup: Setup, take passwords: Passwords) -> Summary {
  store = Store.open(setup.folder)
  var runner = Runner.resume(setup, passwords)
  runner.work(store) catch e {
    // A cancel makes the jobs that are running fail, and the next run does them again.
    if not tasks.is_canceled() { fail e }
  }

  tasks.uncanceled(forever, () => runner.publish())
  catalog.summarize(runner.state, runner.arrivals.unread(setup.inbox))
}

fn Runner.resume(setup: Setup, take passwords: Passwords) -> Runner {
  (saved, entries) = journal.open(setup.folder)
  (state, wanted) = journal.replay(entries, setup.budget, setup.retries_failures)
  var runner = Runner {
    setup,
    passwords,
    journal: saved,
    state,
    schedule: Schedule.new(setup.workers, setup.queue_limit),
    published_at: Clock.monotonic(),
  }

  runner.queue_all(wanted)
  runner
}

fn Runner.work(edit self, store: Store) {
  setup = copy @setup
  _ = Queue<Order>.new(setup.workers).with_handle(orders => {
    Queue<Outcome>.new(setup.workers).with_handle(
      outcomes => tasks.all(
        () => @coordinate(orders, outcomes),
        () => tasks.each_index(setup.workers, worker => {
          while queue.pop(orders) is :ok(order) {
            send(outcomes, perform(setup, store, worker, order))
          }
        }),
      )
    )
  })
}

fn send<T: Owned>(channel: fn(take Request<T>) -> Response<T>, take item: T) {
  if not queue.try_put(channel, item) { panic("a channel has room for every job that's out") }
}

fn perform(setup: Setup, store: Store, worker: Int, order: Order) -> Outcome {
  match order.job {
    :open(digest, from, to) => {
      :tried(digest, setup.helpers.open(store, worker, digest, order.passwords[from..to]))
    }
    :take_in(name) => {
      blob = setup.inbox.take_in(store, worker, name) catch Unreadable(e) {
        return :unreadable(name, e.reason)
      }

      :taken_in(name, blob)
    }
  }
}

fn Runner.coordinate(
  edit self,
  orders: fn(take Request<Order>) -> Response<Order>,
  outcomes: fn(take Request<Outcome>) -> Response<Outcome>,
) {
  @look_for_passwords()
  @look_in_inbox()
  var looked_at = Clock.monotonic()
  while not tasks.is_canceled() {
    while @next_job() is some(job) { send(orders, Order { job, passwords: @passwords.list }) }
    if @schedule.is_idle() and not @setup.watches {
      @look_for_passwords()
      if @schedule.is_idle() { break } else { continue }
    }

    arrived = tasks.limit_waits(look_interval, () => queue.pop_many(outcomes, @setup.workers))
    if arrived is :ok(batch) { @accept(batch) }
    if Clock.monotonic() - looked_at >= look_interval {
      @publish_if_due()
      @look_for_passwords()
      if @setup.watches { @look_in_inbox() }
      looked_at = Clock.monotonic()
    }
  }

  queue.close(orders)
}

fn Runner.look_in_inbox(edit self) {
  for name in @arrivals.notice(@setup.inbox.list(), must_settle: @setup.watches) {
    @schedule.add_arrival(name)
  }
}

fn Runner.look_for_passwords(edit self) {
  @passwords.refresh()
  @schedule.set_passwords(@passwords.list.size)
}

// Passes over files whose originals have run out of budget since they were queued.
fn Runner.next_job(edit self) -> Job? {
  loop {
    job = try @schedule.start_next()
    :open(digest, _, _) = job else return job
    if @state.wants(digest) { return job }
    @schedule.finish_opening(digest)
  }
}

// What's new is saved before it's applied, so the catalog never shows what a crash could lose.
fn Runner.accept(edit self, outcomes: [Outcome]) {
  var entries = List<Entry>()
  for outcome in outcomes {
    if @end_job(outcome) is some(entry) { entries.push(entry) }
  }

  @journal.save(entries)
  if not entries.is_empty() { @has_news = true }
  for entry in entries { @queue_all(journal.apply(edit @state, entry)) }
}

// Frees a job's slot, and returns what has to be saved of it.
fn Runner.end_job(edit self, outcome: Outcome) -> Entry? {
  match outcome {
    :taken_in(name, blob) => {
      @schedule.finish_taking_in()
      @arrivals.was_read(name)
      full_name = @setup.inbox.full_name(name)
      if @state.has_original(full_name, blob.digest) { none } else { :original(full_name, blob) }
    }
    :unreadable(name, reason) => {
      @schedule.finish_taking_in()
      @arrivals.was_unreadable(name, reason)
      none
    }
    :tried(digest, :locked(notes)) => {
      @schedule.finish_locked(digest)
      @state.record_lock(digest, notes)
      @has_news = true
      none
    }
    :tried(digest, :answered(answer)) => {
      @schedule.finish_opening(digest)
      :answer(digest, answer)
    }
  }
}

fn Runner.queue_all(edit self, digests: [Digest]) {
  for digest in digests { @schedule.add_file(digest) }
}

fn Runner.publish_if_due(edit self) {
  is_outdated = @has_news or @arrivals.unread(@setup.inbox) != @published_unread
  is_time = @schedule.is_idle() or Clock.monotonic() - @published_at >= publish_interval
  if is_outdated and is_time { @publish() }
}

fn Runner.publish(edit self) {
  unread = @arrivals.unread(@setup.inbox)
  io.save_with("{@setup.folder}/catalog.json", add => catalog.write(@state, unread, add))
  @has_news = false
  @published_unread = unread
  @published_at = Clock.monotonic()
}
