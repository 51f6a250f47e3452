// Random runs are compared with the model in src/model.tests, after every step.
import random
import system { FakeDisk }
import ./history { Address }
import ./inspection { abandoned_edits }
import ./model { Model, lookup }
import ./page { Page }
import ./store { Store }
import ./tests/helpers/random_steps {
  lost_edit_steps, mixed_steps, page_count, recovery_steps, release_steps, slots_in_use,
}
import ./tests/helpers/sessions { records_in }

with Fs, Disk, FileInfo, FileControl = FakeDisk.new()

pub fn start_with_checkpoints(min_bytes_between: Size) -> Simulation {
  Simulation { host: Server.start("db", min_bytes_between).0 }
}

// Logs an abort by a client who has a long name and nothing else.
pub fn pad_log(edit world: Simulation, byte_count: Size) {
  world.host.abort("e".repeat(byte_count))
}

// Takes a step in both, and expects them to agree on whether it's allowed.
pub fn step_both(edit world: Simulation, edit expected: Model, step: Step) {
  is_known = match step {
    :deliver(label) => world.posted.has(label)
    :kill_client(name) => world.clients.has(name)
    else => true
  }

  refusals = world.refusals
  answer = world.run(step)
  if step is :client(name, :commit) and expected.missing(name).first() is some(lowest) {
    expect answer.contains("the edit of page {u32(lowest.page)} slot {lowest.slot} is missing")
  } else if step is :client(name, :commit)
      and expected.missing_redos(name).first() is some(lowest) {
    expect answer.contains("redo {lowest} is missing")
  } else if step is :client(name, :redo(named))
      and expected.why_not_redo(name, named) is some(reason) {
    expect answer == "{name}: refused: {reason}\n"
  } else if step is :client(name, :release_record(address))
      and expected.why_not_release(name, address) is some(reason) {
    expect answer == "{name}: refused: {reason}\n"
  }

  is_allowed = is_known and expected.apply(step)
  expect (world.refusals == refusals) == is_allowed
  if not is_allowed { return }

  if step is :client(name, :return_copy(number)) {
    expected.arrive(number, world.clients[name].copy_of(number).records())
  } else if step is :deliver(label) {
    posted = world.posted[label]
    arrived = Page.decode(posted.image, posted.number) else panic("a damaged copy")
    expected.arrive(posted.number, arrived.records())
  }
}

fn expect_agreement(world: Simulation, expected: Model) {
  expect world.host.abandoned.in_order() == expected.abandoned
  for name, user in world.clients {
    has_grant = expected.granted.any(((owner, _), _) => owner == name)
    expect user.has_transaction() == (has_grant or expected.holders.values().has(name))
  }

  for index in 0..page_count {
    number = PageNumber(u32(index))
    shared = world.host.page(number)
    saved =
      Fs.files.get("db/pages/{index}").map(image => Page.decode(image, number)) else Page.empty()
    expect shared.free_bytes() == expected.free_bytes(number)
    for slot in 0..slots_in_use {
      address = Address { page: number, slot }
      committed = lookup(expected.committed, address)
      expect shared.slots[slot].committed == committed
      expect shared.slots[slot].holder == expected.holders.get(address)
      expect saved?.get(slot) == lookup(expected.merged, address)
      if expected.holders.get(address) is some(name) {
        own = expected.edited.get(address) else committed
        expect world.clients[name].copy_of(number).get(slot) == own
      }
    }
  }
}

// The copy is what a kill of the server would leave if it came just now.
pub fn copy_store() {
  Fs.files.retain((path, _) => not path.starts_with("copy/"))
  Fs.folders["copy/pages"] = true
  for path in Fs.files.keys() {
    if path.strip_prefix("db/") is some(name) { Fs.write_file("copy/{name}", Fs.files[path]) }
  }
}

fn expect_recoverable(expected: Model) {
  copy_store()
  files = Store.open_to_read("copy")
  var after_kill = copy expected
  _ = after_kill.apply(:kill_server)
  expect records_in(files) == after_kill.committed
    and abandoned_edits(files).list.in_order() == after_kill.abandoned
}

// The server makes a checkpoint whenever its log has doubled, so they fall on all kinds of request.
fn expect_model_agrees(seed: u64, rounds: Int, draw: fn(edit random.Rng, Model) -> List<Step>) {
  var world = start_with_checkpoints(0)
  var expected = Model {}, rng = random.new(seed)
  for _ in 0..rounds {
    for step in draw(edit rng, expected) {
      changes = Disk.changes_tried
      step_both(edit world, edit expected, step)
      expect_agreement(world, expected)
      if Disk.changes_tried > changes { expect_recoverable(expected) }
    }
  }

  step_both(edit world, edit expected, :kill_server)
  expect_agreement(world, expected)
}

test "three clients' interleaved steps agree with the model" (seed: u64) {
  set_time_limit(120s)
  expect_model_agrees(seed, 200, mixed_steps)
}

test "three clients' interleaved kills, redos and dismissals agree with the model" (seed: u64) {
  set_time_limit(120s)
  expect_model_agrees(seed, 60, recovery_steps)
}

test "three clients' interleaved claims and releases agree with the model" (seed: u64) {
  set_time_limit(120s)
  expect_model_agrees(seed, 120, release_steps)
}

test "redos of a record whose edit is missing agree with the model" (seed: u64) {
  set_time_limit(120s)
  expect_model_agrees(seed, 25, lost_edit_steps)
}
