import ./commands
import ./needs { Timing }
import ./protocol
import ./state { State }

pub const day = 24h

// A library with no network or disk.
pub data Library { state: State = State.new(), now: Moment = Moment.epoch() }

// Returns the reply's lines. As in the store, a request that fails changes nothing.
pub fn Library.ask(edit self, line: Str) -> List<Text> {
  timing = Timing { now: @now, patience: day * 60 }
  match protocol.parse(line) {
    :query(query) => commands.answer(@state, query, timing)
    :command(command) => {
      var draft = copy @state
      lines = commands.run(edit draft, command, timing)
      @state = draft
      lines
    }
  }
}

pub fn Library.tell(edit self, lines: [Str]) {
  for line in lines { _ = @ask(line) }
}
