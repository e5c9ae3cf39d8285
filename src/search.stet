// Searches for merges on another thread, so that the screen goes on taking keys. The view starts
// and stops searches through the port, and a task beside it, `serve`, does them.
import cores
import tasks
import ./app { Outcome, Query }

const changed = tasks.Notify.new()

pub shared port Search = Latest { start, stop, begin, finish, is_running, is_done, take_outcome }

type Stage = idle | asked(Query) | running | done(Outcome)

// Only the search that was asked for last can have an outcome, and only until it's stopped.
pub type Latest { stage: Stage = :idle }

pub fn Latest.new() -> Latest { Latest {} }

fn Latest.enter(edit self, take stage: Stage) {
  @stage = stage
  changed.wake_all()
}

fn Latest.start(edit self, take query: Query) { @enter(:asked(query)) }

fn Latest.stop(edit self) { @enter(:idle) }

fn Latest.begin(edit self) -> Query? {
  :asked(query) = copy @stage else return none
  @enter(:running)
  query
}

// `serve` finishes one search before it begins the next, so this can't be taken for a later one's.
fn Latest.finish(edit self, take outcome: Outcome) {
  if @is_running() { @enter(:done(outcome)) }
}

fn Latest.is_running(self) -> Bool { @stage is :running }

fn Latest.is_done(self) -> Bool { @stage is :done(_) }

fn Latest.take_outcome(edit self) -> Outcome? {
  :done(outcome) = copy @stage else return none
  @enter(:idle)
  outcome
}

pub fn outcome_within(limit: Duration) -> Outcome? {
  _ = changed.wait_until(limit, () => Search.is_done())
  Search.take_outcome()
}

// Does each search that's asked for, until it's canceled.
pub fn serve() {
  while changed.wait_for_item(() => Search.begin()) is :ok(query) {
    ending = tasks.cancel_when(
      () => carry_out(query),
      () => {
        _ = changed.wait_until(forever, () => not Search.is_running())
      },
    )
    if ending is some(outcome) { Search.finish(outcome) }
  }
}

// Returns none if it's canceled. A panic ends only the search, as one in the view ends only its
// event.
fn carry_out(query: Query) -> Outcome? {
  tasks.isolated(() => cores.compute(() => query.answer())) catch tasks.StopReport(report) {
    Outcome.failed("{report}")
  }
}
