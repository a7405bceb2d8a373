// Records an event: logs it, applies it, and then saves the mark.
part of store

// Once this has succeeded, the event may be reported as recorded.
pub fn Store.record(edit self, event: Event) {
  proved require @state.engine.would_give_spec(event)

  // A replay can't ask this, since an older shop's history may break it.
  proved require spelling.keeps_names_apart(@state.engine, event)

  // An audit checks no pairs for a case that looks like an earlier version's.
  proved require if event is :opened(visit) { visit.two_parts is not :not_considered }

  // Nothing is logged but by that one call, whose claims say what it logs.
  claim Store.log_once.calls.size == 1
  claim before Store.log_once(shop, logged) {
    identical(shop.state, old @state) and identical(logged, event)
  }

  claim if succeeds { @state.engine.is_repeat_spec(event) }

  // The mark is never ahead of what the log has accepted, and no event is reported without one.
  claim before mark.save(_, saved) {
    last Store.log_once(after, _) returned _ and identical(saved, mark.at_end_of(after.state))
  }

  claim if succeeds { mark.save returned _ }

  @log_once(event)

  // This comes last, so that no crash leaves the mark ahead of the log. A repeat needs it too,
  // since the first run may have stopped just here.
  mark.save(@folder, mark.at_end_of(@state))
}

// Makes the event durable, and then applies it. An event that's refused isn't logged, and nor is
// one that only repeats what's been done.
fn Store.log_once(edit self, event: Event) {
  proved require @state.engine.would_give_spec(event)

  claim if succeeds { @state.engine.is_repeat_spec(event) }
  claim if succeeds {
    wal.BlockingLog.append.calls.size == @logged.size - old @logged.size
  }

  // Just this event is logged, once. If it's a repeat, or the call fails, none is.
  spec is_new = not (old @state).engine.is_repeat_spec(event)
  claim identical(
    events_in(@logged),
    events_in(old @logged) + if succeeds and is_new { [event] } else { [] },
  )

  claim if fails or not is_new { identical(@state.engine, (old @state).engine) }
  claim (fails engine.Refusal) == (is_new and (old @state).engine.refusal(event) is not none)

  // The recent entries are let go only once just those have been saved, under the name that's
  // logged.
  claim before Store.write(_, record) {
    match record {
      :archived(name) => last archive.save(_, _, entries) returned saved
        and saved == name
        and identical(entries, (old @state).recent)
        and Store.write never called
      :entry(_) => true
      :checkpoint(_) => false
    }
  }

  if @state.engine.is_repeat(event) { return }
  if @state.engine.refusal(event) is some(reason) { fail reason }

  // This comes first, so that if it fails, the event hasn't been recorded.
  if bytes.encode(@state.recent).size >= @max_recent_bytes {
    @write(:archived(archive.save(@folder, @state.archives.size + 1, @state.recent)))
  }

  @write(:entry(Entry { at: Clock.now(), event }))
  @checkpoint_if_due()
}

fn Store.checkpoint_if_due(edit self) {
  claim before State.checkpoint(state) { identical(state, old @state) }

  @log.checkpoint_if_due(put => put(@state.checkpoint()))
}

fn Store.write(edit self, take record: Record) {
  // A record that can't be applied would stop the shop from ever opening again.
  proved require if record is :entry(entry) { @state.engine.refusal(entry.event) is none }
  proved require if record is :entry(entry) { @state.engine.would_give_spec(entry.event) }
  proved require record is not :checkpoint(_)

  // `logged` is what the log really accepted.
  claim wal.BlockingLog.append.calls.size == 1
  claim before wal.BlockingLog.append(_, saved) { bytes.spells(saved, old record) }
  claim succeeds == (wal.BlockingLog.append returned _)
  claim identical(@logged, old @logged + if succeeds { [old record] } else { [] })

  @log.append(bytes.encode(record))
  @logged = proof_only(@logged + [record])
  @state.apply(record)
}
