// Runs a script's steps on one server and its simulated clients, and says what each step did.
import ./client { Client }
import ./page { Image, PageNumber }
import ./recovery { Recovery }
import ./refusal { Refusal }
import ./script { Action, Step }
import ./server { DamagedCopy, Server }
import ./shared_page { ClientName }
import ./wording { page_name, place }

// A copy that's on its way. It outlives any kill, and can be delivered late or many times.
data PostedCopy { number: PageNumber, image: Image }

pub unique type Simulation {
  host: Server,
  clients: Map<ClientName, Client> = Map(),
  posted: Map<Text, PostedCopy> = Map(),
  pub readonly refusals: Int = 0,
}
  claim every name, user in @clients { user.name == name and user.is_backed_by(@host) }

// Also returns the report of the recovery, if the last run was killed.
pub fn Simulation.start(folder: Path) -> (Simulation, Text) {
  (host, recovery) = Server.start(folder)
  (Simulation { host }, report(recovery))
}

// Returns the lines to print. A step that's refused says why. It changes nothing, except that an
// edit or a redo may then be missing, and that a commit which lacks one aborts.
pub fn Simulation.run(edit self, step: Step) -> Text {
  @attempt(step) catch problem {
    reason = match problem {
      Refusal(refusal) => wording.refusal(refusal)
      DamagedCopy(_) => panic("a simulated client's images are whole")
      else => fail problem
    }

    @refusals += 1
    say(if step is :client(name, _) { name } else { "server" }, ["refused: {reason}"])
  }
}

// Ends the run as if everyone were killed, which leaves every commit in its page's file.
pub fn Simulation.stop(edit self) -> Text { @restart_server() }

fn Simulation.attempt(edit self, step: Step) -> Text {
  match step {
    :client(name, action) => @act(name, action)
    :deliver(label) => {
      posted = @posted.get(label) else fail Refusal.unknown_label(label)
      deliver(edit @host, posted.number, posted.image)
    }
    :show(number) => {
      shared = @host.page(number)
      free = wording.free_bytes(shared.free_bytes())
      say("server", ["{page_name(number)} has {free}"]) + indent(wording.server_view(shared))
    }
    :abandoned => {
      lines = @host.abandoned.in_order().flat_map(wording.abandoned)
      say("server", [lines.size.with_noun("abandoned edit", "abandoned edits")]) + indent(lines)
    }
    :dismiss(named) => {
      @host.dismiss(named)
      say("server", ["dismissed transaction {named.digits}"])
    }
    :checkpoint => {
      @host.checkpoint()
      say("server", ["wrote a checkpoint"])
    }
    :kill_client(name) => {
      killed = @clients.swap_remove(name) else fail Refusal.unknown_client(name)
      say(name, ["killed{unsent_note(killed)}"]) + report(@host.recover_client(name))
    }
    :kill_server => say("server", ["killed and restarted"]) + @restart_server()
  }
}

fn Simulation.restart_server(edit self) -> Text {
  // A client is set aside until it has learned that its transaction is gone.
  var waiting = replace(edit @clients, Map())
  var output = report(@host.restart())
  for name in waiting.keys().sorted() {
    invariant every other, user in waiting { user.name == other }
    invariant every other, user in @clients { user.name == other and user.is_backed_by(@host) }

    var user = waiting.swap_remove(name) else panic("each key comes once")
    if user.has_transaction() {
      output.add(say(name, ["lost its claims and grants{unsent_note(user)}"]))
      user.lose_transaction(@host)
    }

    prove user.is_backed_by(@host)
    @clients[name] = user
  }

  output
}

fn Simulation.act(edit self, name: Str, action: Action) -> Text {
  edit user = @clients.get_or_insert_by(name, () => Client.new(name))
  outcome = match action {
    :fetch(number) => {
      user.fetch(@host, number)
      "fetched {page_name(number)}"
    }
    :look(number) => return say(name, ["copy of {page_name(number)}"])
      + indent(wording.layout(user.copy_of(number)))
    :claim_record(address) =>
      "claimed {place(address)} {wording.record(user.claim_record(edit @host, address))}"
    :release_record(address) => {
      user.release_record(edit @host, address)
      "released {place(address)}"
    }
    :reserve(number, count) => {
      total = user.reserve(edit @host, number, count)
      "holds a grant of {total.with_noun("byte", "bytes")} on {page_name(number)}"
    }
    :put(address, value) => {
      user.write(@host, address, value)
      "wrote {place(address)}"
    }
    :delete(address) => {
      user.write(@host, address, none)
      "deleted {place(address)}"
    }
    :rearrange(number, leading) => {
      user.rearrange(number, leading)
      "rearranged {page_name(number)}"
    }
    :redo(named) => "redid {user.redo(edit @host, named).with_noun("edit", "edits")} of transaction {named.digits}"
    :send => "sent {user.send(edit @host).with_noun("log entry", "log entries")}"
    :commit => {
      commit = user.commit(edit @host)
      return say(name, ["committed {commit.records.with_noun("record", "records")}"])
        + say("server", commit.redone.map(number => "transaction {number} is redone"))
    }
    :abort => {
      user.abort(edit @host)
      "aborted"
    }
    :return_copy(number) => return deliver(edit @host, number, user.image_of(number))
    :post(number, label) => {
      @posted[label] = PostedCopy { number, image: user.image_of(number) }
      "posted {page_name(number)} as {label}"
    }
  }

  say(name, [outcome])
}

fn deliver(edit host: Server, number: PageNumber, image: [u8]) -> Text {
  say("server", [wording.merge(number, host.merge(number, image))])
}

// The server never saw these edits, so it can't list them.
fn unsent_note(user: Client) -> Text {
  if user.unsent.is_empty() { return "" }

  ", with {user.unsent.size.with_noun("edit", "edits")} never sent"
}

fn report(recovery: Recovery) -> Text { say("server", wording.recovery(recovery)) }

fn say(speaker: Str, lines: [Text]) -> Text { lines.map(line => "{speaker}: {line}\n").join("") }

fn indent(lines: [Text]) -> Text { lines.map(line => "  {line}\n").join("") }
