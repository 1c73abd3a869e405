// Memoising parser combinators for text or any token type.
//
// Build patterns with `sequence`, `choice` and the other combinators, name them with `define`, and
// gather the rules in a `Grammar`. Then parse with it, and `fold` the `Tree` into your own types.

pub module

part patterns, recovery, grammars, errors, trees, texts, streams, documents, claims

import json
import ./engine/analysis { analyse }
import ./engine/backlog { Backlog }
import ./engine/failures { Failure }
import ./engine/forest { PieceId }
import ./engine/hindsight { Hindsight }
import ./engine/lists { rewrite_lists }
import ./engine/machine { Extent, Machine, Settings, outcome_is_reported }
import ./engine/meaning { Goal, Match, Miss, Question, is_nested, is_whole }
import ./engine/program { Op, OpId, Program, Repetition }

// How many tokens a class takes.
pub type Width = Int where it >= 1

// How deeply rules are nested. The start rule is at depth 1.
pub type Depth = Int where it >= 1

pub data Options {
  // Turning this off never changes a result, and saves memory if the grammar has no left recursion
  // and seldom backtracks. Any other may then take exponential time and memory.
  memoise: Bool = true,
  // Turn this off to have damaged input fail, even if the grammar has recovery points.
  recover: Bool = true,
  // The first call of a rule that would be deeper than this ends the parse, with an error that
  // `is_too_deep`. Every call counts, except a left-recursive one.
  depth_limit: Depth? = none,
}

// Parses all of the tokens. `matches` says whether a token is in a class, and has to give the same
// answer whenever it's asked the same question.
pub fn parse_tokens<Label: Key + Copy + Owned, Class: Key + Copy + Owned, Token>(
  grammar: Grammar<Label, Class>,
  tokens: [Token],
  matches: fn(Class, Token) -> Bool,
  options: Options = Options {},
) -> Tree<Label, Class> fails ParseError<Label, Class> {
  parse_runs(
    grammar,
    tokens,
    (class, rest) => if matches(class, rest[0]) { 1 } else { none },
    options,
  )
}

// Like `parse_tokens`, but a class may take a run of tokens, such as a field that begins with its
// length. `measure` gets the tokens that are left, of which there's at least one, and returns how
// many the class takes, or none if it doesn't match. If it asks for more than there are, the class
// doesn't match either.
pub fn parse_runs<Label: Key + Copy + Owned, Class: Key + Copy + Owned, Token>(
  grammar: Grammar<Label, Class>,
  tokens: [Token],
  measure: fn(Class, [Token]) -> Width?,
  options: Options = Options {},
) -> Tree<Label, Class> fails ParseError<Label, Class> {
  grammar.parse(tokens.size, options, (class, position) => {
    measure(class else return 1, tokens[position..])
  })
}

// `measure` returns the width of the token at a position if it's in the class. With no class, any
// token will do.
fn Grammar.parse(
  self,
  size: Size,
  options: Options,
  measure: fn(read Class?, Size) -> Width?,
) -> Tree<Label, Class> fails ParseError<Label, Class> {
  // The tree or the error is what the grammar means for this input, whatever `memoise` is.
  claim every question: Question {
    if @is_asked(question, Extent { end: size, is_complete: true }, measure)
        and question.depth_limit == options.depth_limit {
      goal = Goal { id: @whole_input, start: 0 }
      if question.outcome(goal, options.recover and @has_recovery_points) is some(found) {
        succeeds and @is_tree_of(question, result, goal, found)
      } else {
        fails error and @is_failure_of(question, error, goal)
      }
    }
  } by {
    unfold @is_asked(question, Extent { end: size, is_complete: true }, measure)
  }

  var machine = @new_machine(options)
  machine.begin(@whole_input, 0)
  prove every question: Question {
    if question.program == @program and question.depth_limit == options.depth_limit {
      machine.is_ready_for(question)
    }
  }

  prove machine.goal == Goal { id: @whole_input, start: 0 }
    and machine.may_recover == (options.recover and @has_recovery_points)

  tree = @run(edit machine, Extent { end: size, is_complete: true }, measure)
  tree else panic("complete input needs no waiting")
}

fn Grammar.new_machine(self, options: Options, is_editable: Bool = false) -> Machine {
  Machine.new(@program, Settings {
    memoises: options.memoise,
    may_recover: options.recover and @has_recovery_points,
    depth_limit: options.depth_limit,
    is_editable,
  })
}

// Returns none if the machine has paused to wait for more input.
fn Grammar.run(
  self,
  edit machine: Machine,
  input: Extent,
  measure: fn(read Class?, Size) -> Width?,
) -> Tree<Label, Class>? fails ParseError<Label, Class> {
  claim machine.goal == old machine.goal and machine.may_recover == old machine.may_recover
  claim machine.is_paused() == (succeeds and result is none)
  claim if input.is_complete { not machine.is_paused() }
  claim every question: Question {
    if @is_asked(question, input, measure) and (old machine).is_ready_for(question) {
      outcome = question.outcome(machine.goal, machine.may_recover)
      machine.is_ready_for(question)
        and if succeeds {
          if result is some(tree) {
            outcome is some(found) and @is_tree_of(question, tree, machine.goal, found)
          }
        } else {
          outcome is none and fails error and @is_failure_of(question, error, machine.goal)
        }
    }
  }

  is_match = try machine.run(@program, input, (expectation, position) => {
    measure(@class_of(expectation), position)
  })

  @result_of(machine, is_match)
}

// A second pass can match and keep no errors, if a recovery that it later gave up steered it to
// another alternative. That mustn't make invalid input look valid, so it counts as a failure.
fn Grammar.result_of(self, machine: Machine, is_match: Bool) -> Tree<Label, Class>
    fails ParseError<Label, Class> {
  claim every later: Hindsight {
    question = later.question
    if later.covers(machine.forest, machine.sets) and machine.reports(later, is_match) {
      if question.outcome(machine.goal, machine.may_recover) is some(found) {
        succeeds and @is_tree_of(question, result, machine.goal, found)
      } else {
        fails error and @is_failure_of(question, error, machine.goal)
      }
    }
  } by {
    found = Match { end: machine.position, nodes: later.nodes(machine.built) }
    if succeeds {
      flat_tree_is_nested(self, later.question, result, machine.goal, found)
    }
  }

  // The rejection is both the failure without a tree, and a tree's first error.
  prove every later: Hindsight {
    if machine.reports(later, is_match) and machine.too_deep_at is none {
      knows_first_failure(machine, later)
    }
  } by {
    outcome_is_reported(later, machine, is_match)
  }

  if machine.too_deep_at is some(position) {
    fail ParseError<Label, Class> { position, expected: [], is_too_deep: true }
  }

  rejection = machine.rejection else return @tree_of(machine)
  if is_match {
    tree = @tree_of(machine)
    if not tree.errors.is_empty() { return tree }
  }

  fail @error_for(rejection, machine)
}

fn Grammar.class_of(self, expectation: Size) -> read Class? {
  if @expectations[expectation] is :token(class) { class } else { none }
}
