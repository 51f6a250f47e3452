// Random steps for the comparisons with the model. Each generator leans toward one subject.
import random
import /src/history { Address }
import /src/model { Model }
import /src/numeral { Numeral }
import /src/page { PageNumber }
import /src/script { Action, Step }

const names: List<Text> = ["ann", "bob", "cat"]
pub const page_count = 2
pub const slots_in_use = 4

// Few records, of sizes that soon fill a page, so that clients keep getting in each other's way.
pub fn mixed_steps(edit rng: random.Rng, expected: Model) -> List<Step> {
  name = random_name(edit rng)
  number = random_page(edit rng)
  address = Address { page: number, slot: rng.below(slots_in_use) }
  size = [0, 1, 6, 828, 1656, 3312][rng.below(6)]
  text = List.filled(size, 'a' + u8(rng.below(3)))
  label = "copy{rng.below(4)}"
  actions: List<Action> = match rng.below(56) {
    0 => return [:kill_server]
    1 => return [:kill_client(name)]
    2 => return [:checkpoint]
    3..=7 => return [:deliver(label)]
    8..=12 => [:fetch(number)]
    13..=22 => [:claim_record(address), :reserve(number, size), :put(address, text)]
    23..=26 => [:claim_record(address), :put(address, text)]
    27..=28 => [:claim_record(address), :delete(address)]
    29 => [:put(address, text)]
    30..=31 => [:rearrange(number, [address.slot])]
    32..=35 => [:send]
    36..=41 => [:commit]
    42 => [:abort]
    43..=45 => [:return_copy(number)]
    46..=49 => expected.missing(name).flat_map(retype) + [Action.commit]
    50 => return [:dismiss(recent_number(edit rng, expected))]
    51 => [:redo(recent_number(edit rng, expected))]
    else => [:post(number, label)]
  }

  steps_of(name, actions)
}

// Mostly kills and redos, of transactions that share records and compete for bytes.
pub fn recovery_steps(edit rng: random.Rng, expected: Model) -> List<Step> {
  name = random_name(edit rng)
  named = recent_number(edit rng, expected)
  var writes = List<Action>()
  for _ in 0..=rng.below(4) {
    number = random_page(edit rng)
    address = Address { page: number, slot: rng.below(slots_in_use) }
    size = [0, 1, 828, 1656][rng.below(4)]
    writes.extend([:fetch(number), :claim_record(address), :reserve(number, size)])
    writes.push(
      if rng.below(4) == 0 { :delete(address) } else { :put(address, List.filled(size, u8('r'))) }
    )
  }

  match rng.below(22) {
    0..=2 => steps_of(name, writes + [Action.send]) + [Step.kill_client(name)]
    3 => steps_of(name, [:send]) + [Step.kill_server]
    4..=6 => steps_of(name, writes)
    7..=11 => steps_of(name, [:redo(named)])
    12..=13 => steps_of(name, [:abort, :redo(named), :commit])
    14..=15 => steps_of(name, [:commit])
    16 => [:dismiss(named)]
    17..=18 => {
      number = random_page(edit rng)
      nearly_all = max(expected.free_bytes(number) - rng.below(2), 0)
      steps_of(name, [:fetch(number), :reserve(number, nearly_all)])
    }
    else => mixed_steps(edit rng, expected)
  }
}

// Mostly claims that are given up, with or without a grant or an edit beside them.
pub fn release_steps(edit rng: random.Rng, expected: Model) -> List<Step> {
  name = random_name(edit rng)
  number = random_page(edit rng)
  address = Address { page: number, slot: rng.below(slots_in_use) }
  held = expected.holders.filter((_, holder) => holder == name).keys()
  actions: List<Action> = match rng.below(16) {
    0..=2 => [:fetch(number), :claim_record(address)]
    3 => [:claim_record(address), :release_record(address), :commit]
    4 => [:reserve(number, rng.below(2))]
    5..=6 => [:release_record(address)]
    7..=8 => [:release_record(rng.choice(held) else address)]
    9 => held.map(own => Action.release_record(own)) + [Action.commit]
    10..=12 => return recovery_steps(edit rng, expected)
    else => return mixed_steps(edit rng, expected)
  }

  steps_of(name, actions)
}

// Edits of one record that are sent, refused or lost with the server, and redos of what's listed.
pub fn lost_edit_steps(edit rng: random.Rng, expected: Model) -> List<Step> {
  name = names[rng.below(2)]
  address = Address { page: PageNumber(0), slot: 0 }
  write: Action = if rng.below(3) == 0 {
    :delete(address)
  } else {
    :put(address, List.filled(rng.below(2), u8('a')))
  }

  granted: List<Action> = [
    :fetch(address.page),
    :claim_record(address),
    :reserve(address.page, 1),
    write,
  ]
  named = numeral(max(expected.numbers_given - rng.below(2), 1))
  match rng.below(9) {
    0..=1 => steps_of(name, granted + [Action.send]) + [Step.kill_server]
    2 => steps_of(name, granted) + [Step.kill_server]
    3 => steps_of(name, [write])
    4 => steps_of(name, [:redo(named), :send]) + [Step.kill_server]
    5 => steps_of(name, [:redo(named), write, :commit])
    6 => steps_of(name, [:redo(named), :commit])
    7 => steps_of(name, [:redo(named)])
    else => steps_of(name, [:commit])
  }
}

// Mostly small commits over both pages, whose copies come back late or never.
pub fn commit_steps(edit rng: random.Rng, expected: Model) -> List<Step> {
  name = random_name(edit rng)
  number = random_page(edit rng)
  writes = List.filled_by(1 + rng.below(3), at => {
    retype(Address { page: PageNumber(u32(at % page_count)), slot: rng.below(slots_in_use) })
  })

  match rng.below(12) {
    0..=3 => steps_of(name, writes.flat_map(actions => actions) + [Action.commit])
    4 => steps_of(name, writes.flat_map(actions => actions) + [Action.send])
    5..=7 => steps_of(name, [:return_copy(number)])
    8 => [[Step.checkpoint, :kill_server, :kill_client(name)][rng.below(3)]]
    else => mixed_steps(edit rng, expected)
  }
}

fn random_name(edit rng: random.Rng) -> Text { names[rng.below(names.size)] }

fn random_page(edit rng: random.Rng) -> PageNumber { PageNumber(u32(rng.below(page_count))) }

fn steps_of(name: Str, actions: [Action]) -> List<Step> {
  actions.map(action => Step.client(name, action))
}

// One of the last few numbers that were given, or the next.
fn recent_number(edit rng: random.Rng, expected: Model) -> Numeral {
  numeral(max(expected.numbers_given + [1, 0, 0, 0, -1, -1, -2][rng.below(7)], 0))
}

fn numeral(number: Int) -> Numeral { Numeral.parse("{number}") else panic("a negative number") }

// So many edits are refused that few commits would succeed if clients never tried again.
fn retype(address: Address) -> List<Action> {
  [
    :fetch(address.page),
    :claim_record(address),
    :reserve(address.page, 4),
    :put(address, copy "anew".bytes),
  ]
}
