// The server's log, which has a batch of events in each frame of its file.
import bytes
import io
import ./history { Address, Batch, Event, History, last_number_in, numbers_only_rise }
import ./log_file { LogFile }
import ./log_mark { Marker }
import ./page { PageNumber, Slot }

// `events` is all that has been written to this log and synced.
pub unique type EventLog {
  pub readonly file: LogFile,
  marker: Marker,
  batches: ProofOnly<List<Batch>>,
  pub readonly events: ProofOnly<List<Event>>,
}
  claim spell(@file.payloads, @batches) and @events == events_of(@batches)

// Replaces the log with one that has just these events. A crash leaves the old log or the new one.
pub fn EventLog.replace(folder: io.Folder, name: Str, take events: List<Event>) -> EventLog {
  claim if succeeds { result.events == old events }

  batch = Batch { events }
  EventLog {
    marker: Marker.new(batch.events),
    file: log_mark.replace_log(folder, name, bytes.encode(batch)),
    batches: proof_only([batch]),
    events: proof_only(batch.events),
  }
}

// A crash keeps all of the events or none.
pub fn EventLog.append(edit self, take events: List<Event>) {
  claim @events == if succeeds { old @events + old events } else { old @events }

  batch = Batch { events }
  payload = bytes.encode(batch)

  // This comes first, so that a large batch needn't stay in memory while it's written. If the write
  // fails, nothing more may be done with this log.
  @marker.follow(batch.events, end: @file.size_with(payload))
  @file.append(payload)
  (@batches, @events) = (proof_only(@batches + [batch]), proof_only(@events + batch.events))
}

pub fn EventLog.cover(edit self, folder: io.Folder, number: PageNumber, slots: [Slot]) {
  claim before Marker.cover(_, _, salt, _) { salt == old @file.salt }

  @marker.cover(folder, @file.salt, slots.map(slot => Address { page: number, slot }))
}

// `end` is where the last whole frame ends.
pub data Replay { replayed: History, salt: u32, end: Size, has_torn_end: Bool }

// Returns none if the log has damage that a crash can't explain.
pub fn replay(log: [u8]) -> Replay? {
  claim never panics
  claim terminates

  // It replays just the events that were written, in their order, unless they run out of numbers.
  claim every written: EventLog {
    if log == written.file.contents {
      if result is some(found) {
        found.replayed.log == written.events
      } else {
        runs_out_of_numbers(written.events)
      }
    }
  }

  log_file.Contents { payloads, salt, end, has_torn_end } = try log_file.parse(log)
  Replay { replayed: try replay_batches(payloads), salt, end, has_torn_end }
}

fn replay_batches(payloads: [[u8]]) -> History? {
  claim every batches: List<Batch> {
    if spell(payloads, batches) {
      if result is some(found) {
        found.log == events_of(batches)
      } else {
        runs_out_of_numbers(events_of(batches))
      }
    }
  }

  var replayed = History.new()
  for at, payload in payloads {
    invariant every batches: List<Batch> {
      if spell(payloads, batches) { replayed.log == events_of(batches[..at]) }
    }

    batch = try bytes.try_decode<Batch>(payload)
    spec earlier = replayed.log
    for done, event in batch.events {
      invariant replayed.log == earlier + batch.events[..done]

      // No store gives that many numbers, so only damage can have used them up.
      if event is :abandoned(_) and replayed.abandoned.last_number == Int.max_value() {
        prove every batches: List<Batch> {
          if spell(payloads, batches) { runs_out_of_numbers(events_of(batches)) }
        } by {
          prove events_of(batches)
            == events_of(batches[..at]) + batch.events + events_of(batches[at + 1..])
          numbers_only_rise(replayed.log + [event], events_of(batches))
        }

        return none
      }

      replayed.apply(event)
    }
  }

  replayed
}

spec fn runs_out_of_numbers(log: [Event]) -> Bool { last_number_in(log) > Int.max_value() }

spec fn spell(payloads: [[u8]], batches: [Batch]) -> Bool {
  payloads.size == batches.size and every at, batch in batches { bytes.spells(payloads[at], batch) }
}

spec fn events_of(batches: [Batch]) -> [Event] { batches.flat_map(batch => batch.events) }
