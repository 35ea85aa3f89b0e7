// Carries out the schedule. Each server has its own tasks, so a slow one can't hold up the other.
import system
import tasks
import ./catalog { Catalog, Ignored, Source }
import ./folder { Folder }
import ./reports { Status }
import ./schedule { Job, Schedule, downloads_per_server }
import ./server { Server }
import ./spans { Millis, date_text }
import ./window { Window }

const poll_interval = 1s
const save_interval = 5s

// If a check comes later than this, the command was paused, as by Ctrl-Z.
const max_lateness = 500ms

const list_arrived = tasks.Notify.new()
const play_may_be_waiting = tasks.Notify.new()

shared port Plan = Schedule {
  note_list,
  note_poll_failed,
  note_window_open,
  note_pause,
  start_job,
  job_to_drop,
  note_saved,
  note_job_failed,
  note_job_dropped,
  status,
  snapshot,
}

pub data Recorder {
  main: Server,
  backup: Server,
  folder: Folder,
  window: Window,
  patience: Duration,
  started: MonotonicTime,
}

// Records until the broadcast is over or this task is canceled. The caller saves the final reports.
pub fn Recorder.run(self, take catalog: Catalog) -> (Catalog, Status) {
  claim never uses Plan.note_saved except [Recorder.fetch]
  claim never uses Folder.save_segment except [Recorder.fetch]

  for source in Source.all { report_ignored(source, catalog.track(source).ignored) }

  awaited = @awaited_start()
  if awaited is some(from) { log("waiting for --from, which is {date_text(from)}") }

  with Plan = Schedule(catalog, @window, is_open: awaited is none) {
    status = tasks.cancel_when(
      () => @watch_for_end(catalog),
      () => {
        _ = tasks.all(() => @follow(:main, @main), () => @follow(:backup, @backup))
      },
    )
    (Plan.snapshot(), status)
  }
}

fn Recorder.now(self) -> Duration { Clock.monotonic() - @started }

// Returns the window's start, if this machine's clock hasn't reached it.
fn Recorder.awaited_start(self) -> Millis? {
  from = try @window.from
  if Clock.now().ms() < from { from } else { none }
}

// Asks the schedule each second whether the recording is over, and saves its progress in between.
// The saves share this task so that an older catalog is never written over a newer one.
fn Recorder.watch_for_end(self, take earlier: Catalog) -> Status {
  var saved = earlier, checked_at = @now(), reports_due = save_interval
  loop {
    @keep_catalog_saved(poll_interval, edit saved)
    if tasks.is_canceled() { return :interrupted }

    now = @now()
    @note_time(now, expected: checked_at + poll_interval)
    checked_at = now

    status = Plan.status(now, @patience)
    if status is not :recording { return status }
    if now >= reports_due {
      @save_reports()
      reports_due = @now() + save_interval
    }
  }
}

// Tells the schedule of any pause, and of the window's opening.
fn Recorder.note_time(self, now: Duration, expected: Duration) {
  lateness = now - expected
  if lateness > max_lateness { Plan.note_pause(lateness, now) }

  // The clock is read each time, since it may be set, or the machine may sleep, during the wait.
  if @awaited_start() is none { Plan.note_window_open(now) }
}

// For this long, saves whatever a list changes in the catalog, since a later run can't report play
// as lost unless it knows that it was listed.
fn Recorder.keep_catalog_saved(self, length: Duration, edit saved: Catalog) {
  end = @now() + length
  while @now() < end and list_arrived.wait_until(end - @now(), () => Plan.snapshot() != saved) {
    saved = Plan.snapshot()
    @folder.save_catalog(saved) catch e { warn("can't save progress: {e}") }
  }
}

// The disk may recover, and the broadcast won't wait, so a failure isn't a reason to stop.
fn Recorder.save_reports(self) {
  _ = @folder.save_progress(Plan.snapshot(), @window, :recording) catch e {
    warn("can't save progress: {e}")
  }
}

fn Recorder.follow(self, source: Source, server: Server) {
  _ = tasks.all(
    () => @keep_polling(source, server),
    () => tasks.each_index(downloads_per_server, _ => @keep_fetching(source, server)),
  )
}

fn Recorder.keep_polling(self, source: Source, server: Server) {
  var last_trouble: Text? = none, has_seen_wild_date = false
  loop {
    trouble = @poll(source, server, edit has_seen_wild_date)
    if trouble != last_trouble {
      warn(
        if trouble is some(reason) {
          "can't read the {source.name} list: {reason}"
        } else {
          "the {source.name} list is back"
        }
      )
    }

    last_trouble = trouble
    if tasks.sleep(poll_interval) is not :woke { return }
  }
}

// Returns what went wrong, if anything did.
fn Recorder.poll(self, source: Source, server: Server, edit has_seen_wild_date: Bool) -> Text? {
  asked_at = @now()
  list = server.list() catch trouble {
    // A poll that's cut off because the recording is stopping says nothing about the server.
    if not tasks.is_canceled() { Plan.note_poll_failed(source, asked_at) }
    return trouble.reason
  }

  if list.wild_date is some(date) and not has_seen_wild_date {
    has_seen_wild_date = true
    report_wild_date(source, date)
  }

  report_ignored(source, Plan.note_list(source, list, asked_at, @now()))
  list_arrived.wake_all()
  play_may_be_waiting.wake_all()
  none
}

fn Recorder.keep_fetching(self, source: Source, server: Server) {
  while not tasks.is_canceled() {
    if Plan.start_job(source, @now()) is some(job) {
      play_may_be_waiting.wake_all()  // This may have been the last free place.
      tasks.cancel_when(() => @fetch(job, server), () => @wait_until_dropped(job))
    } else {
      _ = list_arrived.wait(poll_interval)
    }
  }
}

// Returns once play needs this download's place, or this task is canceled.
fn Recorder.wait_until_dropped(self, job: Job) {
  while Plan.job_to_drop(job.source, @now()) != job and not tasks.is_canceled() {
    _ = play_may_be_waiting.wait(poll_interval)
  }
}

fn Recorder.fetch(self, job: Job, server: Server) {
  // A segment counts as saved only once the bytes from its address are on the disk under its name.
  claim before Plan.note_saved(saved, _) {
    saved == job
      and any Server.segment(_, address) returned footage {
        address == job.address and Folder.save_segment(_, job.source, job.span, footage) returned _
      }
  }

  bytes = server.segment(job.address) catch trouble { return @report_failure(job, trouble.reason) }
  @folder.save_segment(job.source, job.span, bytes) catch e { return @report_failure(job, "{e}") }
  Plan.note_saved(job, @now())
}

fn Recorder.report_failure(self, job: Job, reason: Str) {
  if tasks.is_canceled() { return Plan.note_job_dropped(job) }

  is_first = Plan.note_job_failed(job, @now())
  if is_first {
    warn("can't save the {job.source.name} segment of {date_text(job.span.start)}: {reason}")
  }
}

// These count in the reports, so they're worth a line even if the recording is stopping.
fn report_ignored(source: Source, segments: [Ignored]) {
  for each in segments {
    log(
      "ignoring the {source.name} segment of {date_text(each.span.start)}: {each.flaw.explanation}"
    )
  }
}

fn report_wild_date(source: Source, date: Str) {
  log(
    "the {source.name} list dates a segment {date}, which isn't in the years 2000 to 2090, "
      + "so that counts as no date"
  )
}

// Work that was cut short because the recording is stopping isn't worth a warning.
fn warn(message: Str) {
  if not tasks.is_canceled() { log(message) }
}

fn log(message: Str) { Log.line("unbroken: {system.unquoted_line(message)}") }
