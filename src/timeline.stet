// The account of a broadcast: what became of each of its moments.
import ./breaks
import ./catalog { Catalog, Source, is_listed_at, is_saved_at }
import ./spans { Cover, Millis, Span, covers }
import ./splice { Pick, is_picked, is_sound_recording, loss_of, lost_ms, one_server_supplies }
import ./window { Window }

part proofs/timeline

pub table Cause     | explanation: Str {
  not_listed        | "neither server was seen to list it"
  not_fetched       | "it was listed, but no copy was saved"
  boundaries_differ | "a copy was saved, but its boundaries don't agree with the recording's"
}

pub type Fate = recorded(Source) | omitted | gap(Cause)
pub data Entry { span: Span, fate: Fate }

pub type Timeline {
  pub readonly start: Millis,
  pub readonly end: Millis,
  pub readonly entries: List<Entry>,
}
  // The entries run from `start` to `end`, and each begins exactly where the one before it ends.
  claim if @entries.is_empty() {
    @start == @end
  } else {
    @entries[0].span.start == @start and @entries[@entries.size - 1].span.end == @end
  }
  claim every i in 1..@entries.size { @entries[i - 1].span.end == @entries[i].span.start }

  // Recorded time, omitted breaks and gaps add up to the length.
  claim @entries.sum(entry => entry.recorded_ms())
      + @entries.sum(entry => entry.omitted_ms())
      + @entries.sum(entry => entry.gap_ms())
    == @end - @start

fn Entry.recorded_ms(self) -> Size {
  if @fate is :recorded(_) { @span.length() } else { 0 }
}

fn Entry.omitted_ms(self) -> Size {
  if @fate is :omitted { @span.length() } else { 0 }
}

fn Entry.gap_ms(self) -> Size {
  if @fate is :gap(_) { @span.length() } else { 0 }
}

pub data Totals { broadcast_ms: Int, recorded_ms: Int, omitted_ms: Int, gap_ms: Int }

pub fn Timeline.totals(self) -> Totals {
  claim result.recorded_ms + result.omitted_ms + result.gap_ms == result.broadcast_ms
  claim result.broadcast_ms == @end - @start

  Totals {
    broadcast_ms: @end - @start,
    recorded_ms: @entries.sum(entry => entry.recorded_ms()),
    omitted_ms: @entries.sum(entry => entry.omitted_ms()),
    gap_ms: @entries.sum(entry => entry.gap_ms()),
  }
}

spec fn recorded(entries: [Entry]) -> [Pick] {
  entries.filter_map(entry => if entry.fate is :recorded(source) {
    Pick { source, span: entry.span }
  } else {
    none
  })
}

spec fn omits(entries: [Entry], moment: Int) -> Bool {
  any entry in entries { entry.fate is :omitted and entry.span.has(moment) }
}

// The cause of a gap at this moment, or none if it's in a break.
spec fn cause_at(catalog: Catalog, commercials: [Span], moment: Int) -> Cause? {
  segments = catalog.main.segments + catalog.backup.segments
  if covers(commercials, moment) { return none }
  if is_saved_at(segments, moment) { return :boundaries_differ }
  if is_listed_at(segments, moment) { :not_fetched } else { :not_listed }
}

spec fn is_gap(entries: [Entry], moment: Int) -> Bool {
  any entry in entries { entry.fate is :gap(_) and entry.span.has(moment) }
}

spec fn has_true_causes(entries: [Entry], catalog: Catalog, commercials: [Span]) -> Bool {
  every entry in entries {
    if entry.fate is :gap(cause) {
      every moment in entry.span.start..entry.span.end {
        cause_at(catalog, commercials, moment) == cause
      }
    }
  }
}

// Only a recorded segment goes past an end of the broadcast, and none is wholly outside it.
spec fn keeps_to(entries: [Entry], broadcast: Span) -> Bool {
  every entry in entries {
    if entry.fate is :recorded(_) {
      entry.span.start < broadcast.end and broadcast.start < entry.span.end
    } else {
      broadcast.start <= entry.span.start and entry.span.end <= broadcast.end
    }
  }
}

// Returns none if the broadcast is empty. `is_final` says that the run has ended by itself.
pub fn Timeline.of(catalog: Catalog, window: Window, is_final: Bool) -> Timeline? {
  spec non_play = window.non_play(breaks.find(catalog)).spans
  spec unwanted = window.unwanted(breaks.find(catalog)).spans
  claim (result is none) == catalog.has_no_broadcast(window, is_final)
  claim if result is some(made) {
    catalog.broadcast(window, is_final) is some(whole)
      and made.start <= whole.start
      and whole.end <= made.end
      and keeps_to(made.entries, whole)
  }

  // A run that ends by itself accounts for all of its window, and none records what's outside it.
  claim if is_final and window.from is some(from) and window.until is some(until) {
    result is some(made) and made.start <= from and until <= made.end
  }

  claim if result is some(made) {
    every pick in recorded(made.entries) {
      any moment in pick.span.start..pick.span.end { window.has(moment) }
    }
  }

  claim if result is some(made) { is_sound_recording(catalog, recorded(made.entries)) }
  claim if result is some(made) {
    every moment: Int {
      if omits(made.entries, moment) { breaks.may_omit(catalog, moment) }
    }
  }

  // A missing commercial is never a gap, even if it was to be kept.
  claim if result is some(made) {
    every moment: Int {
      if breaks.must_omit(catalog, moment) { not is_gap(made.entries, moment) }
    }
  }

  claim if result is some(made) {
    has_true_causes(made.entries, catalog, breaks.find(catalog).spans)
  }

  // A segment with no play in the window isn't recorded, unless it has a kept commercial there.
  claim if result is some(made) {
    every pick in recorded(made.entries) { splice.has_time_outside(pick.span, unwanted) }
  }

  // There's no gap between two agreed moments if either server has all of that play saved.
  claim if result is some(made) {
    every start: Int, end: Int, moment: Int {
      if start <= moment < end and one_server_supplies(catalog, non_play, start, end) {
        not is_gap(made.entries, moment)
      }
    }
  }

  // The gaps add up to the play that isn't recorded, and no allowed recording would lose less.
  claim if result is some(made) {
    made.entries.sum(entry => entry.gap_ms())
      == lost_ms(recorded(made.entries), non_play, made.start, made.end)
  }

  claim if result is some(made) {
    every other: List<Pick> {
      if is_sound_recording(catalog, other) {
        made.entries.sum(entry => entry.gap_ms()) <= lost_ms(other, non_play, made.start, made.end)
      }
    }
  }

  // Nor would one have more of the kept commercials, unless it lost more play.
  claim if result is some(made) {
    every other: List<Pick> {
      if is_sound_recording(catalog, other) {
        loss_of(recorded(made.entries), non_play, unwanted, made.start, made.end)
          .is_at_most(loss_of(other, non_play, unwanted, made.start, made.end))
      }
    }
  }

  broadcast = try catalog.broadcast(window, is_final)
  marked = breaks.find(catalog)
  evidence = Evidence.of(catalog, window.non_play(marked))
  picks = splice.choose(catalog, evidence.non_play, window.unwanted(marked))
  prove every pick in picks {
    any moment in pick.span.start..pick.span.end {
      window.has(moment) and catalog.lists(window, moment)
    }
  }

  prove every pick in picks {
    pick.span.start < broadcast.end and broadcast.start < pick.span.end
  }

  prove every moment in broadcast.start..broadcast.end { window.has(moment) }
  opening = broadcast.widened_to(picks.first()?.span).start
  var timeline = Timeline { start: opening, end: opening, entries: [] }
  for at, pick in picks {
    invariant timeline.start == opening and recorded(timeline.entries) == picks[..at]
    invariant timeline.end == if at == 0 { opening } else { picks[at - 1].span.end }
    invariant keeps_to(timeline.entries, broadcast)

    // This is why a missing commercial is a break: whatever isn't picked goes by the evidence
    // alone.
    invariant evidence.explains(timeline.entries)

    timeline.explain_until(pick.span.start, evidence)
    timeline.extend(pick.span.end, :recorded(pick.source))
  }

  if timeline.end < broadcast.end { timeline.explain_until(broadcast.end, evidence) }

  prove recorded(timeline.entries) == picks
  proof gaps_are_lost_play(timeline.entries, evidence, timeline.start, timeline.end)

  prove every start: Int, end: Int, moment: Int {
    if start <= moment < end and one_server_supplies(catalog, non_play, start, end) {
      not is_gap(timeline.entries, moment)
    }
  } by {
    splice.supplied_play_is_kept(catalog, non_play, unwanted, picks, start, end)
  }

  prove every other: List<Pick> {
    if is_sound_recording(catalog, other) {
      loss_of(picks, non_play, unwanted, timeline.start, timeline.end)
        .is_at_most(loss_of(other, non_play, unwanted, timeline.start, timeline.end))
    }
  } by {
    splice.none_loses_less_within(
      catalog, non_play, unwanted, picks, other, timeline.start, timeline.end,
    )
  }

  timeline
}

fn Timeline.extend(edit self, until: Millis, fate: Fate) {
  @entries.push(Entry { span: Span { start: @end, end: until }, fate })
  @end = until
}

// Accounts for time that isn't recorded, with an entry for each change of reason.
fn Timeline.explain_until(edit self, until: Millis, evidence: Evidence) {
  require @end <= until
  claim @start == old @start and @end == until
  claim recorded(@entries) == recorded(old @entries)
  claim every entry in @entries {
    (old @entries).has(entry)
      or (entry.fate is not :recorded(_)
        and old @end <= entry.span.start
        and entry.span.end <= until)
  }

  claim if evidence.explains(old @entries) { evidence.explains(@entries) }

  while @end < until {
    fate = evidence.fate_at(@end)
    var edge = evidence.next_edge(@end, until)
    while edge < until and evidence.fate_at(edge) == fate {
      // The entry is never empty, so the outer loop moves on.
      invariant @end < edge <= until

      // The proof is found without this, but it says why one entry can stand for all of that time.
      invariant every moment in @end..edge { evidence.gives(fate, moment) }

      edge = evidence.next_edge(edge, until)
    }

    @extend(edge, fate)
  }
}

// What's known about the moments that aren't recorded. In the window, `non_play` is the breaks.
type Evidence { non_play: Cover, saved: Cover, listed: Cover }

spec fn Evidence.gives(self, fate: Fate, moment: Int) -> Bool {
  if covers(@non_play.spans, moment) { return fate is :omitted }
  if covers(@saved.spans, moment) { return fate is :gap(:boundaries_differ) }
  if covers(@listed.spans, moment) { fate is :gap(:not_fetched) } else { fate is :gap(:not_listed) }
}

spec fn Evidence.explains(self, entries: [Entry]) -> Bool {
  every entry in entries {
    entry.fate is :recorded(_)
      or every moment in entry.span.start..entry.span.end { @gives(entry.fate, moment) }
  }
}

fn Evidence.of(catalog: Catalog, take non_play: Cover) -> Evidence {
  claim result.non_play == old non_play
  claim every moment: Int {
    covers(result.saved.spans, moment)
      == is_saved_at(catalog.main.segments + catalog.backup.segments, moment)
  }

  claim every moment: Int {
    covers(result.listed.spans, moment)
      == is_listed_at(catalog.main.segments + catalog.backup.segments, moment)
  }

  segments = catalog.main.segments + catalog.backup.segments
  Evidence {
    non_play,
    saved: Cover.of(segments.filter(segment => segment.is_saved).map(segment => segment.span)),
    listed: Cover.of(segments.map(segment => segment.span)),
  }
}

fn Evidence.fate_at(self, moment: Millis) -> Fate {
  if @non_play.has(moment) { return :omitted }
  if @saved.has(moment) { return :gap(:boundaries_differ) }
  if @listed.has(moment) { :gap(:not_fetched) } else { :gap(:not_listed) }
}

fn Evidence.next_edge(self, moment: Millis, limit: Millis) -> Millis {
  @non_play.next_edge(moment, @saved.next_edge(moment, @listed.next_edge(moment, limit)))
}
