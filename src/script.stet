// Reads the lines of a script, such as "ann: put 0 3 hello" and "kill server".
import json
import ./history { Address }
import ./numeral { Numeral }
import ./page { PageNumber, Slot, Value }
import ./shared_page { ClientName }

pub type Step =
  | client(ClientName, Action)
  | deliver(label: Text)
  | show(PageNumber)
  | abandoned
  | dismiss(Numeral)
  | checkpoint
  | kill_client(ClientName)
  | kill_server

pub type Action =
  | fetch(PageNumber)
  | look(PageNumber)
  | claim_record(Address)
  | release_record(Address)
  | reserve(PageNumber, Size)
  | put(Address, Value)
  | delete(Address)
  | rearrange(PageNumber, List<Slot>)
  | redo(Numeral)
  | send
  | commit
  | abort
  | return_copy(PageNumber)
  | post(PageNumber, label: Text)

pub table BadLine | message: Str {
  not_utf8        | "the line isn't UTF-8"
  unknown_step    | "expected NAME: ACTION, deliver LABEL, show PAGE, abandoned, dismiss NUMBER, checkpoint or kill NAME"
  unknown_action  | "expected fetch PAGE, look PAGE, claim PAGE SLOT, release PAGE SLOT, reserve PAGE BYTES, put PAGE SLOT TEXT, put-quoted PAGE SLOT \"TEXT\", delete PAGE SLOT, rearrange PAGE SLOT..., redo NUMBER, send, commit, abort, return PAGE or post PAGE LABEL"
  bad_name        | "a name or a label is made of ASCII letters, digits, - and _"
  reserved_name   | "a client can't be called server"
  bad_page        | "a page is a number from 0 to 4294967295"
  bad_slot        | "a slot is a number from 0 to 63"
  bad_count       | "expected a number of bytes"
  bad_number      | "expected a transaction's number"
  bad_string      | "expected one JSON string"
  half_pair       | "the string has half of a surrogate pair"
  too_long        | "a record has at most 3312 bytes"
}

// Returns none for a blank line or a comment.
pub fn parse_line(line: [u8]) -> Step? {
  text = (line.utf8() else fail BadLine.not_utf8).trim()
  if text.is_empty() or text.starts_with("#") { return none }

  if text.cut(':') is (name, some(action)) {
    return Step.client(parse_client(name), parse_action(action))
  }

  match text.words().list() {
    ["deliver", label] => Step.deliver(parse_name(label))
    ["show", number] => Step.show(parse_page(number))
    ["abandoned"] => Step.abandoned
    ["dismiss", number] => Step.dismiss(parse_number(number))
    ["checkpoint"] => Step.checkpoint
    ["kill", "server"] => Step.kill_server
    ["kill", name] => Step.kill_client(parse_client(name))
    else => fail BadLine.unknown_step
  }
}

fn parse_action(text: Str) -> Action {
  if text.words_n(4) is [verb, number, slot, rest] and verb is "put" | "put-quoted" {
    value = if verb == "put" { parse_value(rest) } else { parse_value(parse_quoted(rest)) }
    return :put(parse_address(number, slot), value)
  }

  words = text.words().list()
  match words {
    ["fetch", number] => :fetch(parse_page(number))
    ["look", number] => :look(parse_page(number))
    ["claim", number, slot] => :claim_record(parse_address(number, slot))
    ["release", number, slot] => :release_record(parse_address(number, slot))
    ["reserve", number, count] => :reserve(parse_page(number), parse_count(count))
    ["delete", number, slot] => :delete(parse_address(number, slot))
    ["rearrange", number, ..] => :rearrange(parse_page(number), words[2..].map(parse_slot))
    ["redo", number] => :redo(parse_number(number))
    ["send"] => :send
    ["commit"] => :commit
    ["abort"] => :abort
    ["return", number] => :return_copy(parse_page(number))
    ["post", number, label] => :post(parse_page(number), parse_name(label))
    else => fail BadLine.unknown_action
  }
}

fn parse_value(text: Str) -> Value { Value.of(copy text.bytes) else fail BadLine.too_long }

fn parse_quoted(quoted: Str) -> Text {
  text = json.unquote(quoted) else fail BadLine.bad_string

  // `unquote` would silently store U+FFFD in its place.
  if json.has_lone_surrogate(quoted) { fail BadLine.half_pair }

  text
}

fn parse_name(word: Str) -> Text {
  is_plain = word.bytes.all(byte => byte.is_letter() or byte.is_digit() or byte is '-' | '_')
  if word.is_empty() or not is_plain { fail BadLine.bad_name }

  word
}

fn parse_client(word: Str) -> ClientName {
  if word == "server" { fail BadLine.reserved_name }

  parse_name(word)
}

fn parse_address(number: Str, slot: Str) -> Address {
  Address { page: parse_page(number), slot: parse_slot(slot) }
}

fn parse_page(word: Str) -> PageNumber {
  number = word.to_u64() else fail BadLine.bad_page
  PageNumber(u32.of(number) else fail BadLine.bad_page)
}

fn parse_slot(word: Str) -> Slot {
  number = word.to_u64() else fail BadLine.bad_slot
  Slot.of(number) else fail BadLine.bad_slot
}

fn parse_count(word: Str) -> Size {
  number = word.to_u64() else fail BadLine.bad_count
  Size.of(number) else fail BadLine.bad_count
}

fn parse_number(word: Str) -> Numeral { Numeral.parse(word) else fail BadLine.bad_number }
