// The server's log, which has a batch of events in each frame of its file.
import bytes
import io
import ./history { Address, Batch, Event, History, last_number_in, numbers_only_rise }
import ./log_file { LogFile }
import ./log_mark { Mark }

// `events` is all that has been written to this log and synced. `commit_ends` says where the frame
// that last committed each record ends. It leaves out the first frame, which is never dropped.
pub unique type EventLog {
  pub readonly file: LogFile,
  commit_ends: Map<Address, Size> = Map(),
  marked_size: Size = 0,
  batches: ProofOnly<List<Batch>>,
  pub readonly events: ProofOnly<List<Event>>,
}
  claim spell(@file.payloads, @batches) and @events == events_of(@batches)

// Replaces the log with one that has just these events. A crash leaves the old log or the new one.
pub fn EventLog.replace(
  folder: io.Folder,
  name: Str,
  take events: List<Event>,
  used_salt: u32? = none,
) -> EventLog {
  claim if succeeds { result.events == old events }

  batch = Batch { events }
  EventLog {
    file: LogFile.replace(folder, name, bytes.encode(batch), used_salt),
    batches: proof_only([batch]),
    events: proof_only(batch.events),
  }
}

// A crash keeps all of the events or none.
pub fn EventLog.append(edit self, take events: List<Event>) {
  claim @events == if succeeds { old @events + old events } else { old @events }

  batch = Batch { events }
  @file.append(bytes.encode(batch))
  (@batches, @events) = (proof_only(@batches + [batch]), proof_only(@events + batch.events))
}

// The last frame has committed these records.
pub fn EventLog.note_commit(edit self, addresses: [Address]) {
  for address in addresses { @commit_ends[address] = @file.size }
}

// Moves the mark just far enough to cover these records' last commits.
pub fn EventLog.mark(edit self, folder: io.Folder, name: Str, addresses: [Address]) {
  claim @marked_size >= old @marked_size
  claim if succeeds {
    every address in addresses { (@commit_ends.get(address) else 0) <= @marked_size }
  }

  claim @marked_size == old @marked_size
    or any io.Folder.save(_, to, saved, _, is_durable) returned _ {
      is_durable and to == name and saved == Mark { salt: @file.salt, size: @marked_size }.encode()
    }

  size = addresses.map(address => @commit_ends.get(address) else 0).max() else 0
  if size <= @marked_size { return }

  folder.save(name, Mark { salt: @file.salt, size }.encode())
  @marked_size = size
}

// `end` is where the last whole frame ends.
pub data Replay { replayed: History, salt: u32, end: Size, has_torn_end: Bool }

// Returns none if the log has damage that a crash can't explain.
pub fn replay(log: [u8]) -> Replay? {
  claim never panics
  claim terminates

  // It replays just the events that were written, in their order, unless they run out of numbers.
  claim every written: EventLog {
    if log == written.file.contents {
      if result is some(found) {
        found.replayed.log == written.events
      } else {
        runs_out_of_numbers(written.events)
      }
    }
  }

  log_file.Contents { payloads, salt, end, has_torn_end } = try log_file.parse(log)
  Replay { replayed: try replay_batches(payloads), salt, end, has_torn_end }
}

fn replay_batches(payloads: [[u8]]) -> History? {
  claim every batches: List<Batch> {
    if spell(payloads, batches) {
      if result is some(found) {
        found.log == events_of(batches)
      } else {
        runs_out_of_numbers(events_of(batches))
      }
    }
  }

  var replayed = History.new()
  for at, payload in payloads {
    invariant every batches: List<Batch> {
      if spell(payloads, batches) { replayed.log == events_of(batches[..at]) }
    }

    batch = try bytes.try_decode<Batch>(payload)
    spec earlier = replayed.log
    for done, event in batch.events {
      invariant replayed.log == earlier + batch.events[..done]

      // No store gives that many numbers, so only damage can have used them up.
      if event is :abandoned(_) and replayed.abandoned.last_number == Int.max_value() {
        prove every batches: List<Batch> {
          if spell(payloads, batches) { runs_out_of_numbers(events_of(batches)) }
        } by {
          prove events_of(batches)
            == events_of(batches[..at]) + batch.events + events_of(batches[at + 1..])
          numbers_only_rise(replayed.log + [event], events_of(batches))
        }

        return none
      }

      replayed.apply(event)
    }
  }

  replayed
}

spec fn runs_out_of_numbers(log: [Event]) -> Bool { last_number_in(log) > Int.max_value() }

spec fn spell(payloads: [[u8]], batches: [Batch]) -> Bool {
  payloads.size == batches.size and every at, batch in batches { bytes.spells(payloads[at], batch) }
}

spec fn events_of(batches: [Batch]) -> [Event] { batches.flat_map(batch => batch.events) }
