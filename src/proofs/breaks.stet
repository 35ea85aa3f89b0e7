// Terms and a lemma that only the proofs about breaks use.
part of breaks

spec fn returns_at(segments: [Segment], moment: Int) -> Bool {
  any each in segments { each.cue is :back_to_play and each.span.start == moment }
}

spec fn are_the_returns(cue_ins: [Millis], own: [Segment], other: [Segment]) -> Bool {
  cue_ins.is_sorted()
    and (every moment in cue_ins { returns_at(own, moment) or returns_at(other, moment) })
    and (every each in own {
      each.cue is not :back_to_play or cue_ins.has(each.span.start)
    })
    and (every each in other {
      each.cue is not :back_to_play or cue_ins.has(each.span.start)
    })
}

// This is `is_standing_end`, for code that has both servers' returns to play in one list.
spec fn stands(segments: [Segment], cue_ins: [Millis], mark: Int, end: Int) -> Bool {
  0 <= mark < segments.size
    and (every moment in cue_ins { not (segments[mark].span.start < moment < end) })
    and every i in mark + 1..segments.size {
      end_stated_by(segments[i]) is none or end <= segments[i].span.start
    }
}

spec fn has_same_marks(a: [Segment], b: [Segment]) -> Bool {
  a.size == b.size and every i in 0..a.size { a[i].span == b[i].span and a[i].cue == b[i].cue }
}

// Which segments are saved has no bearing on what may be omitted.
pub proof fn saving_changes_none(before: Catalog, after: Catalog) {
  require has_same_marks(before.main.segments, after.main.segments)
  require has_same_marks(before.backup.segments, after.backup.segments)
  claim every moment: Int {
    if may_omit(before, moment) { may_omit(after, moment) }
  }

  (main, backup) = (before.main.segments, before.backup.segments)
  (new_main, new_backup) = (after.main.segments, after.backup.segments)
  marks_decide(main, backup, new_main, new_backup)
  marks_decide(doubted(main), doubted(backup), doubted(new_main), doubted(new_backup))
}

proof fn marks_decide(own: [Segment], other: [Segment], new_own: [Segment], new_other: [Segment]) {
  require has_same_marks(own, new_own) and has_same_marks(other, new_other)
  claim every moment: Int {
    if may_omit_from_either(own, other, moment) { may_omit_from_either(new_own, new_other, moment) }
  }
}
