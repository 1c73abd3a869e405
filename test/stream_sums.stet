// Skips through a long left-recursive sum a token at a time, so that each message grows the rest of
// it again. The answers have to be exact, and each stream has to stay under 50 MB.

import packrat {
  Grammar, Options, Pattern, Stream, any_token, choice, define, rule, sequence, token,
}
import tasks { Limits, StopReport }
import /tests/tokens { measure_same }

type Label = message | sum | term
type Syntax = Pattern<Label, u8>
type Sums = Stream<Label, u8, u8>

type Case = failures | short_messages | too_deep

data Trial { case: Case, copies: Size, chunk_size: Size }
data OverLimit { trial: Trial, report: StopReport }
data WrongAnswers { trial: Trial }

fn open(case: Case) -> Sums {
  message: Syntax = sequence([rule(:sum), token(';')])
  brackets: Syntax = sequence([token('('), rule(:sum), token(')')])
  grammar = Grammar<Label, u8>.new(:message, [
    define(
      :message,
      if case == :short_messages { choice([message, any_token()]) } else { message },
    ),
    define(:sum, choice([sequence([rule(:sum), token('+'), rule(:term)]), rule(:term)])),
    define(:term, if case == :too_deep { choice([token('1'), brackets]) } else { token('1') }),
  ]) catch _ {
    panic("each rule is defined once")
  }

  Sums.new(grammar, if case == :too_deep { Options { depth_limit: 50 } } else { Options {} })
}

fn drain(edit stream: Sums, edit answers: List<Text>) {
  loop {
    next = stream.next(measure_same) catch error {
      answers.push("{error}")
      stream.skip(1)
      continue
    }

    answers.push("{(next else return).tree}")
  }
}

fn answers_in(trial: Trial) -> List<Text> {
  brackets = if trial.case == :too_deep { "(".repeat(50) } else { "" }
  text = "1+".repeat(trial.copies) + brackets + "x1;"
  var stream = open(trial.case), answers = List<Text>()
  for chunk in text.bytes.chunks(trial.chunk_size) {
    stream.push(chunk)
    drain(edit stream, edit answers)
  }

  stream.close()
  drain(edit stream, edit answers)
  answers
}

fn valid_message(at: Size) -> Text {
  "message {at}..{at + 2} (sum {at}..{at + 1} (term {at}..{at + 1}))"
}

fn are_right(trial: Trial, answers: [Text]) -> Bool {
  end = 2 * trial.copies
  match trial.case {
    :failures => {
      positions = List.filled_by(end + 1, start => if start % 2 == 0 { end } else { start })
      failures = positions.map(position => "expected {u8('1')} at position {position}")
      answers == failures + [valid_message(end + 1)]
    }
    :short_messages => {
      messages = List.filled_by(end + 1, start => "message {start}..{start + 1}")
      answers == messages + [valid_message(end + 1)]
    }
    :too_deep => {
      answers[0] == "nested too deeply at position {end + 24}"
        and answers.filter(answer => answer.starts_with("message")) == [valid_message(end + 51)]
    }
  }
}

fn check(trial: Trial) {
  began = Clock.monotonic()
  limits = Limits { cpu: :total(1m), memory: 50_000_000 }
  answers = tasks.isolated<List<Text>>(limits, () => answers_in(trial)) catch StopReport(report) {
    fail OverLimit { trial, report }
  }

  Console.print("{trial}: {(Clock.monotonic() - began).ms()} ms")
  if not are_right(trial, answers) { fail WrongAnswers { trial } }
}

fn main() {
  for chunk_size in [1_500, 1 << 20] {
    for case in Case.all { check(Trial { case, copies: 4_000, chunk_size }) }
    check(Trial { case: :failures, copies: 8_000, chunk_size })
  }
}
