// Decides what to fetch next, and when the recording is over. Each `now` is the time since the
// command started.
import ./breaks
import ./catalog {
  Catalog, Ignored, Segment, Source, Track, has_saved, is_near, is_same_segment, is_saved_at,
  keeps_ignored, keeps_segments, may_ignore, saves_nothing,
}
import ./playlist { Item, LastUse, Playlist, is_last_use }
import ./reports { Status }
import ./spans { Cover, Millis, Span, covers }
import ./splice
import ./window { Window }

pub const downloads_per_server = 4
const retry_delay = 2s

// The longest that a backup segment is held back, to see whether the main server supplies its time.
const max_hold = 15s

// An idle task may take a second to wake, and the download needs time too.
const time_to_fetch = 2s

// How long to keep trying for segments once there's nothing new. That's how long a segment lives.
const last_call = 1m

pub data Job { source: Source, span: Span, address: Text }

// A segment in a server's latest list.
type Offer { address: Text, held_until: Duration, retry_at: Duration? = none }

// A download that no later list has vouched for yet. A server that restarts its numbering may give
// an address to other footage between a poll and the download, and only its next list shows that.
type Download { job: Job, saved_at: Duration? = none, is_suspect: Bool = false }

// What's known of one server at present.
type Feed {
  offers: Map<Span, Offer> = Map(),  // in the order in which they'll expire
  downloads: List<Download> = [],
  is_failing: Bool = false,
  asked_at: Duration = 0s,  // when the latest poll to have come back or failed began
  last_download_failed: Bool = false,
  is_finished: Bool = false,  // Its latest list goes as far as the recording has to.
}

pub type Schedule {
  catalog: Catalog,
  window: Window,
  main: Feed = Feed {},
  backup: Feed = Feed {},
  // Patience runs from the later of the first two, and a pause moves both of them on.
  last_progress: Duration = 0s,
  opened_at: Duration?,       // when this machine's clock reached the window, if it has
  resumed_at: Duration = 0s,  // when the latest pause ended
  // These two are worked out again at each poll.
  breaks: Cover = Cover.of([]),
  complete_on_main: Cover = Cover.of([]),
}
  // Neither of those two is ever so stale that it excuses a download that's needed.
  claim every moment: Int {
    if covers(@breaks.spans, moment) { breaks.may_omit(@catalog, moment) }
  }
  claim every moment: Int {
    if covers(@complete_on_main.spans, moment) {
      is_saved_at(@catalog.main.segments, moment)
        or (covers(@breaks.spans, moment) and not @window.keeps_breaks)
        or not @window.has(moment)
    }
  }

  claim every method except [feed] { @window == old @window }

  // A noted segment stays noted, and only `note_saved` can call one saved.
  claim every method except [feed] {
    keeps_segments(old @catalog.main.segments, @catalog.main.segments)
      and keeps_segments(old @catalog.backup.segments, @catalog.backup.segments)
  }
  claim every method except [feed, note_saved] {
    saves_nothing(old @catalog.main.segments, @catalog.main.segments)
      and saves_nothing(old @catalog.backup.segments, @catalog.backup.segments)
  }

  // Nor is an ignored one forgotten.
  claim every method except [feed] {
    keeps_ignored(old @catalog.main.ignored, @catalog.main.ignored)
      and keeps_ignored(old @catalog.backup.ignored, @catalog.backup.ignored)
  }

  // Only a list changes what's on offer, or at which address.
  claim every method except [feed, note_list] {
    has_same_offers(old @main, @main) and has_same_offers(old @backup, @backup)
  }

spec fn has_same_offers(before: Feed, after: Feed) -> Bool {
  every span: Span {
    before.offers.get(span)?.address == after.offers.get(span)?.address
  }
}

// `is_open` says that this machine's clock has already reached the window.
pub fn Schedule.new(
  take catalog: Catalog,
  window: Window = Window {},
  is_open: Bool = true,
) -> Schedule {
  Schedule { catalog, window, opened_at: if is_open { 0s } else { none } }
}

// Returns the catalog to save and to report on. A later run can't take a download back, so this
// leaves out those that await their server's next list. If that can't be read, it may never come.
pub fn Schedule.snapshot(self) -> Catalog {
  claim @main.is_vouched_copy(@catalog.main.segments, result.main.segments)
  claim @backup.is_vouched_copy(@catalog.backup.segments, result.backup.segments)
  claim result.main.ignored == @catalog.main.ignored
    and result.backup.ignored == @catalog.backup.ignored

  Catalog {
    ..@catalog,
    main: @main.vouched(@catalog.main),
    backup: @backup.vouched(@catalog.backup),
  }
}

spec fn Feed.awaits_list(self, span: Span) -> Bool {
  not @is_failing and @downloads.any(download => download.job.span == span)
}

fn Feed.vouched(self, take track: Track) -> Track {
  claim @is_vouched_copy(old track.segments, result.segments)
    and result.ignored == old track.ignored

  if @is_failing { return track }
  for download in @downloads { track.set_saved(download.job.span, false) }

  track
}

spec fn Feed.is_vouched_copy(self, noted: [Segment], reported: [Segment]) -> Bool {
  reported == noted.map(segment => Segment {
    ..segment,
    is_saved: segment.is_saved and not @awaits_list(segment.span),
  })
}

fn Schedule.feed(self, source: Source) -> edit Feed {
  if source is :main { @main } else { @backup }
}

// What was saved is still saved, unless it's one of these recent downloads.
spec fn takes_back_only(downloads: [Download], before: [Segment], after: [Segment]) -> Bool {
  every segment in before {
    not segment.is_saved
      or has_saved(after, segment.span)
      or downloads.any(download => download.job.span == segment.span)
  }
}

// The listed segment is noted, and its noted end is later than this moment.
spec fn is_noted_past(segments: [Segment], item: Item, moment: Int) -> Bool {
  not item.is_too_long and any segment in segments {
    is_near(segment.span, item.span) and moment < segment.span.end
  }
}

spec fn has_own_address(list: Playlist, item: Item) -> Bool {
  item.address is some(address)
    and not list.unusable.has(address)
    and list.items.all(other => other.address != address or other.span == item.span)
}

// The list was asked for at `asked_at`, so it may be as old as that. Returns the segments that are
// ignored for the first time.
pub fn Schedule.note_list(
  edit self,
  source: Source,
  list: Playlist,
  asked_at: Duration,
  now: Duration,
) -> List<Ignored> {
  // No listed time is dropped, even if its segment can't be used.
  claim every item in list.items { @catalog.track(source).counts(item.span) }
  claim @catalog.track(source).ignored == (old @catalog).track(source).ignored + result

  // Each offer is at the address that this list gives for its moment, and for no later segment.
  claim every span, offer in @feed(source).offers {
    not list.unusable.has(offer.address) and any at, item in list.items {
      is_last_use(list.items, at, offer.address) and is_near(span, item.span)
    }
  }

  // Each segment that has an address of its own is on offer, unless the catalog may ignore it.
  claim every item in list.items {
    if has_own_address(list, item) {
      may_ignore(@catalog.track(source).segments, item)
        or any span, _ in @feed(source).offers { is_near(span, item.span) }
    }
  }

  // With `until`, a list is finished only if it has a segment that's noted as reaching that time.
  claim if @window.until is some(until) and @feed(source).is_finished {
    any item in list.items {
      is_noted_past(@catalog.track(source).segments, item, until - 1)
    }
  }

  // Otherwise it must have ended, and unless it has no segment to go by, later than any `from`.
  claim if @window.until is none and @feed(source).is_finished {
    list.ending is :ended
      and if @window.from is some(from) {
        list.items.any(item => is_noted_past(@catalog.track(source).segments, item, from))
          or list.items.all(item => may_ignore(@catalog.track(source).segments, item))
      }
  }

  claim identical(@feed(source.other()), (old self).feed(source.other()))
  claim @breaks == breaks.find(@catalog)
  claim takes_back_only(
    (old self).feed(source).downloads,
    (old @catalog).track(source).segments,
    @catalog.track(source).segments,
  )
  claim @catalog.track(source.other()) == (old @catalog).track(source.other())

  // The list may overturn these, so they're empty until they've been worked out again.
  @breaks = Cover.of([])
  @complete_on_main = Cover.of([])

  known_before = @catalog.track(source).count_before_close(@window)
  ignored_before = @catalog.track(source).ignored.size
  items = list.items.sorted_by(item => item.span.start)
  placed = @catalog.add_all(source, items)
  if @catalog.track(source).count_before_close(@window) > known_before { @last_progress = now }

  list_end = placed.filter_map(span => span?.end).max()
  prove if list_end is some(end) {
    any item in list.items {
      is_noted_past(@catalog.track(source).segments, item, end - 1)
    }
  } else {
    list.items.all(item => may_ignore(@catalog.track(source).segments, item))
  }

  is_finished = @is_finished(source, list, list_end)
  if @may_end_broadcast(source, list, list_end) { @catalog.note_list_ended(source) }

  last_uses = list.last_uses()
  edit feed = @feed(source)
  feed.is_failing = false
  feed.asked_at = asked_at
  feed.is_finished = is_finished
  feed.renew_offers(items, placed, last_uses, asked_at)
  prove every item in list.items {
    if has_own_address(list, item) {
      may_ignore(@catalog.track(source).segments, item)
        or any span, _ in @feed(source).offers { is_near(span, item.span) }
    }
  }

  @review_downloads(source, last_uses, asked_at)
  @refresh_covers()
  copy @catalog.track(source).ignored[ignored_before..]
}

// Says whether the list goes as far as the recording has to. Here and below, `list_end` is the end
// of its latest segment that isn't ignored.
fn Schedule.is_finished(self, source: Source, list: Playlist, list_end: Millis?) -> Bool {
  if @window.until is none {
    return list.ending is :ended and not @may_be_earlier_game(source, list_end)
  }

  // A list that ends sooner may be an encoder that's restarting.
  awaits_address = list.ending is :cut_off(span) and not @window.closes_by(span.start)
  list_end is some(end) and @window.closes_by(end) and not awaits_address
}

// An earlier game's end is kept for a wider window, unless its server has listed something since.
fn Schedule.may_end_broadcast(self, source: Source, list: Playlist, list_end: Millis?) -> Bool {
  list.ending is :ended
    and (not @may_be_earlier_game(source, list_end)
      or list_end == @catalog.track(source).last_end())
}

fn Schedule.may_be_earlier_game(self, source: Source, list_end: Millis?) -> Bool {
  @window.opens_after(list_end else @catalog.track(source).last_end())
}

fn Schedule.refresh_covers(edit self) {
  claim identical(self, Schedule {
    ..old self,
    breaks: breaks.find(@catalog),
    complete_on_main: @complete_on_main,
  })

  @breaks = breaks.find(@catalog)
  @complete_on_main = splice.complete_on_main(@catalog, @window.unwanted(@breaks))
}

// Offers each item that's noted and is its address's last use. One that was already on offer keeps
// its hold and its time to retry.
fn Feed.renew_offers(
  edit self,
  items: [Item],
  placed: [Span?],
  last_uses: Map<Text, LastUse>,
  asked_at: Duration,
) {
  claim identical(self, Feed { ..old self, offers: @offers })
  claim every span, offer in @offers {
    any at, item in items {
      placed.get(at) == some(some(span))
        and item.address == offer.address
        and last_uses.get(offer.address) == :fetchable(item.span)
    }
  }

  claim every at, item in items {
    if item.address is some(address)
        and placed.get(at) is some(some(span))
        and last_uses.get(address) == :fetchable(item.span) {
      @offers.has(span)
    }
  }

  holds = hold_times(items)
  var offers = Map<Span, Offer>()
  for at, item in items {
    address = item.address else continue
    span = placed[at] else continue
    if last_uses.get(address) != :fetchable(item.span) { continue }

    offers[span] = if @offers.get(span) is some(earlier) {
      Offer { ..earlier, address }
    } else {
      Offer { address, held_until: asked_at + holds[at] }
    }
  }

  @offers = offers
}

// Returns how long the backup may hold back each of a list's segments, which come in order.
//
// A list slides in real time, and its first segment may go at any moment. So a segment is only sure
// to live as long as those before it last. One that's too long may really be short.
fn hold_times(items: [Item]) -> List<Duration> {
  var holds = List<Duration>(), listed_so_far = 0s
  for item in items {
    time_to_spare = listed_so_far - time_to_fetch
    holds.push(min(time_to_spare / 4, max_hold))
    if not item.is_too_long { listed_so_far += Duration.from_ms(item.span.length()) }
  }

  holds
}

// Takes back each recent download whose address is reused. This goes by the offers, so renew those
// first.
fn Schedule.review_downloads(
  edit self,
  source: Source,
  last_uses: Map<Text, LastUse>,
  asked_at: Duration,
) {
  proved require every moment: Int {
    not covers(@breaks.spans, moment) and not covers(@complete_on_main.spans, moment)
  }

  claim identical(@feed(source.other()), (old self).feed(source.other()))
  claim identical(@feed(source).offers, (old self).feed(source).offers)
  claim identical(@breaks, old @breaks) and identical(@complete_on_main, old @complete_on_main)
  claim keeps_segments((old @catalog).track(source).segments, @catalog.track(source).segments)
  claim @catalog.track(source).ignored == (old @catalog).track(source).ignored
  claim takes_back_only(
    (old self).feed(source).downloads,
    (old @catalog).track(source).segments,
    @catalog.track(source).segments,
  )
  claim @catalog.track(source.other()) == (old @catalog).track(source.other())

  var undecided = List<Download>()
  for download in @feed(source).downloads {
    job = download.job
    is_reused = @feed(source).is_reused(job, last_uses)
    if download.saved_at is some(saved_at) {
      if is_reused { @catalog.track(source).set_saved(job.span, false) }
      if not is_reused and asked_at <= saved_at { undecided.push(download) }
    } else {
      undecided.push(Download { job, is_suspect: download.is_suspect or is_reused })
    }
  }

  @feed(source).downloads = undecided
}

// Says whether the latest list gives the job's address to some other segment.
fn Feed.is_reused(self, job: Job, last_uses: Map<Text, LastUse>) -> Bool {
  last_use = last_uses.get(job.address) else return false
  match last_use {
    :fetchable(_) => @offers.get(job.span)?.address != job.address
    :unfetchable(span) => not is_same_segment(span, job.span)
    :unknown => true
  }
}

pub fn Schedule.note_poll_failed(edit self, source: Source, asked_at: Duration) {
  @feed(source).is_failing = true
  @feed(source).asked_at = asked_at
}

// This machine's clock has reached the window. Only the first call counts.
pub fn Schedule.note_window_open(edit self, now: Duration) { @opened_at = @opened_at else now }

// The command wasn't running for this long, up to `now`. That isn't the servers' silence.
pub fn Schedule.note_pause(edit self, length: Duration, now: Duration) {
  @last_progress = min(@last_progress + length, now)
  @opened_at = @opened_at.map(opening => opening + length)
  @resumed_at = now
}

// Each moment of the segment is outside the window, is a commercial that isn't kept, or is saved
// from this server or the main one.
spec fn is_needless(catalog: Catalog, window: Window, source: Source, span: Span) -> Bool {
  every moment in span.start..span.end {
    not window.has(moment)
      or (breaks.may_omit(catalog, moment) and not window.keeps_breaks)
      or is_saved_at(catalog.main.segments, moment)
      or is_saved_at(catalog.track(source).segments, moment)
  }
}

// The segment is being fetched, has just failed, or is the backup's and is waiting for the main
// one.
spec fn Schedule.is_pending(self, source: Source, span: Span, offer: Offer, now: Duration) -> Bool {
  @feed(source).downloads.any(download => download.job.span == span)
    or (offer.retry_at is some(retry_at) and now < retry_at)
    or (source is :backup and not @main.is_failing and now < offer.held_until)
}

spec fn Schedule.has_wanted_time(self, span: Span) -> Bool {
  any moment in span.start..span.end {
    @window.has(moment) and (@window.keeps_breaks or not covers(@breaks.spans, moment))
  }
}

spec fn Schedule.has_play(self, span: Span) -> Bool {
  any moment in span.start..span.end { @window.has(moment) and not covers(@breaks.spans, moment) }
}

// None of this server's play could be fetched now.
spec fn Schedule.has_no_play_waiting(self, source: Source, now: Duration) -> Bool {
  @feed(source).is_failing or every span, offer in @feed(source).offers {
    not @has_play(span)
      or is_needless(@catalog, @window, source, span)
      or @is_pending(source, span, offer, now)
  }
}

spec fn Schedule.has_play_under_way(self, source: Source) -> Bool {
  any download in @feed(source).downloads {
    download.saved_at is none and @has_play(download.job.span)
  }
}

// Hands out the next segment that's wanted from this server. A commercial would slow any play
// down, so it waits until there's none to fetch, and none being fetched.
pub fn Schedule.start_job(edit self, source: Source, now: Duration) -> Job? {
  claim if result is some(job) {
    job.source == source and @feed(source).offers.get(job.span)?.address == job.address
  }

  // Nothing is fetched unless it has a moment in the window, which isn't known to be a break unless
  // breaks are kept.
  claim if result is some(job) { @has_wanted_time(job.span) }

  // Play comes first, even where a commercial expires sooner.
  claim if result is some(job) and not @has_play(job.span) {
    (old self).has_no_play_waiting(source, now) and not (old self).has_play_under_way(source)
  }

  // While a server's list can be read, none of its segments is passed over without a reason.
  claim if result is none and not @feed(source).is_failing {
    every span, offer in @feed(source).offers {
      is_needless(@catalog, @window, source, span)
        or @is_pending(source, span, offer, now)
        or (not @has_play(span) and @has_play_under_way(source))
    }
  }

  var next = @next_job(source, :play, now)
  if next is none and @window.keeps_breaks and @under_way(source, :play).is_empty() {
    next = @next_job(source, :non_play, now)
  }

  job = try next
  @feed(source).downloads.push(Download { job })
  job
}

// Returns a commercial whose download has to stop, because play is waiting for its place. It's the
// one that expires last, which has the most time to be fetched again.
pub fn Schedule.job_to_drop(self, source: Source, now: Duration) -> Job? {
  claim if result is some(job) { not @has_play(job.span) }

  // Play never waits unless there's a place for it, or all the downloads are of play.
  spec running = @feed(source).downloads.filter(download => download.saved_at is none)
  claim if result is none {
    @has_no_play_waiting(source, now)
      or running.size < 4
      or running.all(download => @has_play(download.job.span))
  }

  busy = @feed(source).downloads.count(download => download.saved_at is none)
  if busy < downloads_per_server { return none }
  last = try @under_way(source, :non_play).max_by(job => job.span.start)
  if @next_job(source, :play, now) is none { none } else { last }
}

// A segment is play if any of its time in the window isn't known to be a break. Otherwise it's a
// commercial, or is outside the window and is never fetched.
type Content = play | non_play

fn Schedule.content_of(self, span: Span) -> Content {
  claim (result is :play) == @has_play(span)

  if @window.clip(span) is some(in_window) and not @breaks.has_all(in_window) {
    :play
  } else {
    :non_play
  }
}

fn Schedule.under_way(self, source: Source, content: Content) -> List<Job> {
  claim result.is_empty() == every download in @feed(source).downloads {
    download.saved_at is not none or @has_play(download.job.span) != (content is :play)
  }

  claim every job in result { @has_play(job.span) == (content is :play) }

  @feed(source).downloads
    .filter(download => download.saved_at is none and @content_of(download.job.span) == content)
    .map(download => download.job)
}

// Returns the segment of this kind that's nearest expiry. But while the server's downloads are
// failing, they take turns, or a few that hang could keep every task busy.
fn Schedule.next_job(self, source: Source, content: Content, now: Duration) -> Job? {
  claim if result is some(job) {
    job.source == source
      and @feed(source).offers.get(job.span)?.address == job.address
      and @has_wanted_time(job.span)
      and @has_play(job.span) == (content is :play)
  }

  claim if result is none and not @feed(source).is_failing {
    every span, offer in @feed(source).offers {
      @has_play(span) != (content is :play)
        or is_needless(@catalog, @window, source, span)
        or @is_pending(source, span, offer, now)
    }
  }

  feed = @feed(source)

  // A server whose list can't be read may have restarted, and given its addresses to other footage.
  if feed.is_failing { return none }

  waits_for_main = source is :backup and not @main.is_failing
  var longest_waiting: (Job, Duration)? = none
  for span, offer in feed.offers {
    if not @is_wanted(source, span) or @content_of(span) != content { continue }
    if feed.downloads.any(download => download.job.span == span) { continue }
    if waits_for_main and now < offer.held_until { continue }

    job = Job { source, span, address: offer.address }
    retry_at = offer.retry_at else return job
    if now < retry_at { continue }
    if not feed.last_download_failed { return job }
    if longest_waiting is some((_, since)) and since <= retry_at { continue }
    longest_waiting = (job, retry_at)
  }

  longest_waiting?.0
}

fn Schedule.is_wanted(self, source: Source, span: Span) -> Bool {
  claim result or is_needless(@catalog, @window, source, span)
  claim not result or @has_wanted_time(span)

  in_window = @window.clip(span) else return false
  if @catalog.track(source).is_saved(span) { return false }
  if not @window.keeps_breaks and @breaks.has_all(in_window) { return false }
  source is :main or not @complete_on_main.has_all(span)
}

// Call this only once the segment is safely on the disk.
pub fn Schedule.note_saved(edit self, job: Job, now: Duration) {
  claim every source: Source {
    every segment in @catalog.track(source).segments {
      (old @catalog).track(source).segments.has(segment)
        or (source == job.source and segment.span == job.span)
    }
  }

  if @feed(job.source).take_download(job).is_suspect { return }

  @feed(job.source).downloads.push(Download { job, saved_at: now })
  @feed(job.source).last_download_failed = false
  spec before = @catalog
  @catalog.track(job.source).set_saved(job.span, true)
  proof breaks.saving_changes_none(before, @catalog)
  @last_progress = now
}

// The segment is tried again for as long as it's listed. Returns whether this is its first failure.
pub fn Schedule.note_job_failed(edit self, job: Job, now: Duration) -> Bool {
  edit feed = @feed(job.source)
  _ = feed.take_download(job)
  feed.last_download_failed = true
  edit offer = feed.offers.get(job.span) else return true
  replace(edit offer.retry_at, now + retry_delay) is none
}

// A download that the command itself cut off says nothing about the segment or its server.
pub fn Schedule.note_job_dropped(edit self, job: Job) { _ = @feed(job.source).take_download(job) }

fn Feed.take_download(edit self, job: Job) -> Download {
  at = @downloads.find_where(download => download.job == job) else panic("a job ends only once")
  @downloads.swap_remove(at)
}

spec fn Schedule.is_done_with(self, source: Source) -> Bool {
  @feed(source).downloads.is_empty()
    and every span, _ in @feed(source).offers { is_needless(@catalog, @window, source, span) }
}

// One list's end isn't the broadcast's, because an encoder also ends its list when it restarts.
pub fn Schedule.status(self, now: Duration, patience: Duration) -> Status {
  // It takes a minute without progress to give up on a server whose list can be read.
  claim if result is not :recording and now - @last_progress < 1m {
    every source: Source { @feed(source).is_failing or @is_done_with(source) }
  }

  // Unless both lists are finished, it waits out its patience, which starts no sooner than the
  // window.
  spec has_waited = @opened_at is some(opening) and now - opening >= patience
  claim if result is not :recording {
    (@main.is_finished and @backup.is_finished) or (has_waited and now - @last_progress >= patience)
  }

  // It also takes a minute to call a server silent that hasn't been asked since a pause.
  claim if result is :went_silent and now - @last_progress < 1m {
    every source: Source { @feed(source).asked_at >= @resumed_at }
  }

  claim if has_waited and now - @last_progress >= max(patience, 1m) { result is not :recording }

  quiet_for = now - @last_progress
  if @main.is_finished and @backup.is_finished {
    is_done = not @has_work(:main) and not @has_work(:backup)
    return if is_done or quiet_for >= last_call { :ended } else { :recording }
  }

  opened = @opened_at else return :recording
  if now - opened < patience { return :recording }

  // However short the patience, it isn't silence while a server has something left to fetch, or
  // hasn't been asked since a pause.
  is_busy = Source.all.any(source => {
    @feed(source).asked_at < @resumed_at or (not @feed(source).is_failing and @has_work(source))
  })

  if quiet_for < patience or (is_busy and quiet_for < last_call) { return :recording }
  if @catalog.reaches_the_end(@window) { :ended } else { :went_silent }
}

fn Schedule.has_work(self, source: Source) -> Bool {
  feed = @feed(source)
  not feed.downloads.is_empty() or feed.offers.any((span, _) => @is_wanted(source, span))
}
