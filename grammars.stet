// Rules, and the grammar that checks and compiles them.

part of packrat

// A pattern with a name, which `rule` refers to.
pub type Rule<Label: Owned, Class: Owned> {
  label: Label,
  body: Pattern<Label, Class>,
  makes_node: Bool,
}

// Defines a rule that puts a node in the tree each time that it matches.
pub fn define<Label: Copy + Owned, Class: Owned>(
  label: Label,
  take body: Pattern<Label, Class>,
) -> Rule<Label, Class> {
  Rule { label, body, makes_node: true }
}

// Defines a rule with no node of its own, whose nodes go to its parent. A tree needs a root, so the
// rule that a grammar starts at does get a node there.
pub fn define_inline<Label: Owned, Class: Owned>(
  take label: Label,
  take body: Pattern<Label, Class>,
) -> Rule<Label, Class> {
  Rule { label, body, makes_node: false }
}

pub type GrammarError<Label: Owned> = undefined_rule(Label) | duplicate_rule(Label)

GrammarError<Label: Shown> is Shown {
  fn text(self) -> Text {
    match self {
      :undefined_rule(label) => "the rule {label} is used but not defined"
      :duplicate_rule(label) => "the rule {label} is defined twice"
    }
  }
}

// Rules that have been checked and compiled. Parsing doesn't change a grammar, so build it once.
pub type Grammar<Label: Key + Copy + Owned, Class: Key + Copy + Owned> {
  program: Program,
  whole_input: OpId,
  one_message: OpId,
  has_recovery_points: Bool,
  // The program refers to these by their positions.
  labels: List<Label>,
  expectations: List<Expected<Label, Class>>,
}
  claim @program.is_valid() and max(Int(@whole_input), Int(@one_message)) < @program.ops.size
  claim @expectations.size == @program.expectation_count
  claim every j in 0..@expectations.size {
    every i in 0..j { @expectations[i] != @expectations[j] }
  }

// Builds a grammar whose parses begin at the rule `start`.
pub fn Grammar.new(start: Label, rules: [Rule<Label, Class>]) -> Grammar<Label, Class>
    fails GrammarError<Label> {
  var compiler = Compiler<Label, Class> {}
  for number, definition in rules {
    label = definition.label
    if compiler.rules.has(label) { fail GrammarError<Label>.duplicate_rule(label) }
    compiler.rules[label] = number
  }

  for definition in rules {
    var body = compiler.compile(definition.body)
    if definition.makes_node { body = compiler.add_node(definition.label, body) }
    compiler.program.bodies.push(body)
  }

  var root = compiler.compile(rule(start))
  if rules.any(definition => definition.label == start and not definition.makes_node) {
    // The root's node gets a rule, so that it's cached. Otherwise a stream would build another each
    // time that it failed at one position.
    compiler.program.bodies.push(compiler.add_node(start, root))
    root = compiler.program.add(:call(rules.size))
  }

  end = compiler.compile(end_of_input())
  whole_input = compiler.program.add(:then(root, end))
  one_message = compiler.program.add(:advance(root))
  compiler.program.user_rule_count = rules.size
  compiler.program.expectation_count = compiler.expectations.size
  analyse(edit compiler.program)
  Grammar {
    has_recovery_points: compiler.program.has_recovery_points(),
    program: compiler.program,
    whole_input,
    one_message,
    labels: compiler.labels.keys(),
    expectations: compiler.expectations.keys(),
  }
}

// Each Map numbers its keys in the order that they were added.
type Compiler<Label: Key + Copy + Owned, Class: Key + Copy + Owned> {
  program: Program = Program {},
  rules: Map<Label, Size> = Map(),
  labels: Map<Label, Size> = Map(),
  expectations: Map<Expected<Label, Class>, Size> = Map(),
}

fn Compiler.compile(edit self, pattern: Pattern<Label, Class>) -> OpId fails GrammarError<Label> {
  op: Op = match pattern.shape {
    :token(class) => :token(@number_expected(:token(class)))
    :any_token => :token(@number_expected(:any_token))
    :end_of_input => :end_of_input(@number_expected(:end_of_input))
    :sequence(items) => return @program.add_sequence(@compile_each(items))
    :choice(alternatives) => return @program.add_choice(@compile_each(alternatives))
    :repeat(item, least, most) => {
      return @program.add_repetition(Repetition { item: @compile(item), least, most })
    }
    :separated(item, separator) =>
      return @program.add_separated(@compile(item), @compile(separator))
    :skip_past(stop) => return @program.add_skip_past(@compile(stop), @number_expected(:any_token))
    :nonempty(item) => :advance(@compile(item))
    :lookahead(item, should_match) => :peek(@compile(item), should_match)
    :node(label, item) => return @add_node(label, @compile(item))
    :expecting(label, item) => :describe(@number_expected(:label(label)), @compile(item))
    :quiet(item) => :silence(@compile(item))
    :recover(item, fallback) => :recover(@compile(item), @program.add(:silence(@compile(fallback))))
    :rule(label) => :call(@rules.get(label) else fail GrammarError<Label>.undefined_rule(label))
  }

  @program.add(op)
}

fn Compiler.compile_each(edit self, patterns: [Pattern<Label, Class>]) -> List<OpId>
    fails GrammarError<Label> {
  patterns.map(pattern => @compile(pattern))
}

fn Compiler.add_node(edit self, label: Label, item: OpId) -> OpId {
  number = @labels.get_or_insert(label, @labels.size)
  @program.add(:node(number, item))
}

fn Compiler.number_expected(edit self, expected: Expected<Label, Class>) -> Size {
  @expectations.get_or_insert(expected, @expectations.size)
}
