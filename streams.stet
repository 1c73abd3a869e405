// Decodes one message after another from tokens that arrive in chunks.

part of packrat

// A match of the grammar's start rule. Its spans and errors count from the start of the stream.
pub type Message<Label: Owned, Class: Owned, Token: Owned> {
  pub readonly tree: Tree<Label, Class>,
  pub readonly span: Span,
  pub readonly tokens: List<Token>,
}

// Returns the tokens that one of this message's spans covers.
pub fn Message.tokens_in(self, span: Span) -> [Token] {
  require @span.start <= span.start, span.end <= @span.end

  @tokens[span.start - @span.start..span.end - @span.start]
}

// A parse that runs out of tokens pauses, and later carries on from the same place. So the messages
// are the same however the input is cut into chunks, and only a run that was cut is measured again.
pub type Stream<Label: Key + Copy + Owned, Class: Key + Copy + Owned, Token: Copy + Owned> {
  grammar: Grammar<Label, Class>,
  machine: Machine,
  backlog: Backlog<Token>,
  pub readonly is_closed: Bool,
}
  claim every method {
    identical(@grammar, old @grammar) and @machine.may_recover == old @machine.may_recover
  }
  // Only `close` ends the input, and nothing opens it again.
  claim every method except [close] { @is_closed == old @is_closed }
  // Only `next` looks at the tokens, so nothing else can lead a stream astray.
  claim every method except [next] {
    every question: Question {
      if (old self).is_reading(question) { @is_reading(question) }
    }
  }

// Each message is a match of the grammar's start rule that consumes at least one token.
pub fn Stream.new(
  take grammar: Grammar<Label, Class>,
  options: Options = Options {},
) -> Stream<Label, Class, Token> {
  claim identical(result.grammar, old grammar)
  claim result.position() == 0 and result.pending().is_empty() and not result.is_closed
  claim result.machine.may_recover == (options.recover and result.grammar.has_recovery_points)
  claim every question: Question {
    if question.program == result.grammar.program and question.depth_limit == options.depth_limit {
      result.is_reading(question)
    }
  }

  Stream {
    machine: grammar.new_machine(options),
    grammar,
    backlog: Backlog.new(),
    is_closed: false,
  }
}

// The position where the next message begins.
pub fn Stream.position(self) -> Size { @backlog.start }

// The tokens that aren't yet part of a message. A stream holds as many as a message needs, so limit
// this if the sender isn't trusted.
pub fn Stream.pending(self) -> [Token] { @backlog.pending() }

pub fn Stream.push(edit self, chunk: [Token]) {
  require not @is_closed
  claim identical(@pending(), (old self).pending() + chunk) and @position() == (old self).position()

  @backlog.push(chunk)
}

// Says that no more tokens will come. Call `next` again afterward, for the last messages.
pub fn Stream.close(edit self) {
  claim @is_closed
  claim identical(@pending(), (old self).pending()) and @position() == (old self).position()

  @is_closed = true
}

// Returns the next message, or none if there are no tokens left or more are needed to be sure of
// it. If the tokens aren't a message, it fails, and goes on failing until you `skip` some.
//
// `measure` is as in `parse_runs`, but it only sees the tokens that have come so far. If it needs
// more of them to decide, it has to ask for more than there are, and will be called again. Once the
// stream is closed, that's a mismatch, so use a repetition for a run that may end with the input.
pub fn Stream.next(
  edit self,
  measure: fn(Class, [Token]) -> Width?,
) -> Message<Label, Class, Token>? fails ParseError<Label, Class> {
  // No token is lost, repeated or reordered.
  claim if succeeds and result is some(message) {
    identical(message.tokens + @pending(), (old self).pending())
      and @position() == (old self).position() + message.tokens.size
  } else {
    identical(@pending(), (old self).pending()) and @position() == (old self).position()
  }

  // A message or a failure is what the grammar means here for the whole of the input, including
  // what's still to come. So it's the same however that's cut into chunks.
  claim every question: Question {
    if (old self).is_reading(question) and (old self).has_come_from(question, measure) {
      goal = Goal { id: @grammar.one_message, start: (old self).position() }
      outcome = question.outcome(goal, @machine.may_recover)
      @is_reading(question)
        and if succeeds {
          if result is some(message) {
            outcome is some(found) and @grammar.is_tree_of(question, message.tree, goal, found)
          }
        } else {
          outcome is none and fails error and @grammar.is_failure_of(question, error, goal)
        }
    }
  }

  // A message is its tree's root, and a closed stream keeps nothing waiting.
  claim if succeeds {
    if result is some(message) {
      message.tree.nodes.first()?.span == message.span and message.span.end == @position()
    } else {
      not @is_closed or @pending().is_empty()
    }
  }

  if @pending().is_empty() { return none }
  if not @machine.is_paused() { @begin_message() }

  start = @backlog.start
  pending = @backlog.pending()
  input = Extent { end: start + pending.size, is_complete: @is_closed }
  tree = try @grammar.run(edit @machine, input, (class, position) => {
    measure(class else return 1, pending[position - start..])
  })

  span = tree.nodes[0].span
  tokens = copy pending[..span.end - start]
  @backlog.drop(tokens.size)
  Message { tree, span, tokens }
}

// Throws away the first `count` pending tokens, so that the next message begins after them.
pub fn Stream.skip(edit self, count: Size) {
  require count <= @pending().size
  claim identical(@pending(), (old self).pending()[count..])
  claim @position() == (old self).position() + count

  @backlog.drop(count)
  @begin_message()
}

// Gives up any message that's half read, and begins one at the first pending token.
fn Stream.begin_message(edit self) {
  @machine.move_on(@backlog.start)
  @machine.begin(@grammar.one_message, @backlog.start)
}
