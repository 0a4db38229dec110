// Reads a draft's text. README.md describes the language.
import ./brackets { Bracket }
import ./draft {
  Aggregate, Arithmetic, Comparison, Form, Formula, Kind, Logic, Mistake, Rule, Term, TermId, Total,
}
import ./lexer { Token }
import ./number { Number }

const max_nesting = 200

const keywords: List<Text> = [
  "fact", "rule", "when", "overrides", "if", "then", "else", "and", "or", "not", "true", "false",
  "min", "max", "round", "brackets", "above",
]

// What the text says, before any name in a formula has been looked up.
pub data Parsed {
  facts: Map<Text, Kind> = Map(),
  rules: Map<Text, List<Rule>> = Map(),  // Each amount's rules, as they're written.
  group_of: Map<Text, Text> = Map(),
  used_as_groups: List<Token> = [],
  terms: List<Term> = [],
  token_count: Size = 0,
}

type Parser {
  text: Str,
  tokens: List<Token>,
  at: Size = 0,
  parsed: Parsed = Parsed {},
  rule_names: Set<Text> = Set(),
}

pub fn parse(text: Str) -> Parsed fails Mistake {
  var parser = Parser { text, tokens: lexer.tokenize(text) }
  while parser.peek().kind is not :end {
    if parser.eat("fact") {
      parser.fact()
    } else if parser.eat("rule") {
      parser.rule()
    } else {
      fail parser.expected("`fact` or `rule`")
    }
  }

  parser.parsed.token_count = parser.at
  take parser.parsed
}

// ## Declarations

// fact NAME [of GROUP]: KIND
fn Parser.fact(edit self) {
  line = @peek().line
  name = @name()
  group = @owning_group()
  @expect_token(":")
  kind = Kind.from_name(@peek().text) else fail @expected("`number`, `boolean` or `group`")
  @at += 1
  if @parsed.facts.has(name) {
    fail Mistake { line, message: "there are two facts named {name}" }
  }

  if @parsed.rules.has(name) { fail fact_and_amount(name, line) }
  if group is some(owner) {
    if kind is :group {
      fail Mistake { line, message: "{name} is a group, so it can't be of {owner}" }
    }

    @parsed.group_of[name] = owner
  }

  @parsed.facts[name] = kind
}

// rule NAME: AMOUNT [of GROUP] = FORMULA [when CONDITION] [overrides RULE, RULE]
fn Parser.rule(edit self) {
  line = @peek().line
  name = @name()
  if not @rule_names.add(name) {
    fail Mistake { line, message: "there are two rules named {name}" }
  }

  @expect_token(":")
  amount = @name()
  if @parsed.facts.has(amount) { fail fact_and_amount(amount, line) }
  group = @owning_group()
  if @parsed.rules.get(amount) is some(earlier) and @parsed.group_of.get(amount) != group {
    fail Mistake { line, message: "{name} and {earlier[0].name} disagree about {amount}'s group" }
  }

  if group is some(owner) { @parsed.group_of[amount] = owner }
  @expect_token("=")
  formula = @formula()
  condition: Formula? = if @eat("when") { @formula() } else { none }
  var overrides = List<Text>()
  if @eat("overrides") {
    overrides.push(@name())
    while @eat(",") { overrides.push(@name()) }
  }

  @parsed.rules.get_or_insert(amount, []).push(Rule { name, line, formula, condition, overrides })
}

fn Parser.owning_group(edit self) -> Text? {
  if @eat("of") { @group() } else { none }
}

// The group may be declared later, so the checker looks it up.
fn Parser.group(edit self) -> Text {
  @parsed.used_as_groups.push(@peek())
  @name("a group")
}

fn fact_and_amount(name: Str, line: Int) -> Mistake {
  Mistake { line, message: "{name} is a fact, so no rule can define it" }
}

// ## Formulas

// How tightly an operator binds, from the loosest up.
type Level = either | both | negation | comparison | sum | product | negative

table binary_level(sign: Str) -> Level? {
  "or"                                       => :either
  "and"                                      => :both
  "<" or "<=" or ">" or ">=" or "==" or "!=" => :comparison
  "+" or "-"                                 => :sum
  "*" or "/"                                 => :product
  else                                       => none
}

fn binary_form(sign: Str, left: TermId, right: TermId) -> Form {
  if Logic.all.first_where(each => each.sign == sign) is some(logic) {
    return :logic(logic, left, right)
  }

  if Comparison.all.first_where(each => each.sign == sign) is some(comparison) {
    return :comparison(comparison, left, right)
  }

  arithmetic = Arithmetic.all.first_where(each => each.sign == sign) else panic("it's an operator")
  :arithmetic(arithmetic, left, right)
}

fn Parser.formula(edit self) -> Formula fails Mistake {
  first = @parsed.terms.size
  start = @peek().offset
  root = @expression() catch TooDeep(_) {
    fail Mistake { line: @peek().line, message: "a formula may nest {max_nesting} levels deep" }
  }

  last = @tokens[@at - 1]
  Formula { text: @text[start..last.offset + last.text.size], first, root }
}

// Reads up to the first operator that doesn't bind more tightly than `outer`.
fn Parser.expression(edit self, outer: Level? = none) -> TermId {
  // It only calls itself for a tighter level, so `operand` reaches its limit first.
  max_depth max_nesting * Level.all.size

  var left = @operand()
  while binary_level(@peek().text) is some(level) {
    if outer is some(limit) and Int(level) <= Int(limit) { break }
    sign = copy @peek()
    @at += 1
    right = @expression(level)
    left = @add_term(binary_form(sign.text, left, right), sign.line)
  }

  left
}

fn Parser.operand(edit self) -> TermId {
  max_depth max_nesting

  line = @peek().line
  if @eat("(") {
    inner = @expression()
    @expect_token(")")
    return inner
  }

  form: Form = if @peek().kind is :number {
    :literal(:number(@number()))
  } else if @eat("true") {
    :literal(:boolean(true))
  } else if @eat("false") {
    :literal(:boolean(false))
  } else if @eat("-") {
    :negative(@expression(:negative))
  } else if @eat("not") {
    :negation(@expression(:negation))
  } else if @eat("if") {
    @choice()
  } else if @eat("min") {
    @extreme(:min)
  } else if @eat("max") {
    @extreme(:max)
  } else if @eat("round") {
    @rounding()
  } else if @eat("brackets") {
    @brackets()
  } else {
    @name_or_total()
  }

  @add_term(form, line)
}

// if CONDITION then FORMULA else FORMULA
fn Parser.choice(edit self) -> Form {
  condition = @expression()
  @expect_token("then")
  if_true = @expression()
  @expect_token("else")
  :choice(condition, if_true, @expression())
}

// min(FORMULA, FORMULA), or the same with max.
fn Parser.extreme(edit self, operator: Arithmetic) -> Form {
  @expect_token("(")
  left = @expression()
  @expect_token(",")
  right = @expression()
  @expect_token(")")
  :arithmetic(operator, left, right)
}

// round(FORMULA, STEP, MODE)
fn Parser.rounding(edit self) -> Form {
  @expect_token("(")
  operand = @expression()
  @expect_token(",")
  line = @peek().line
  step = @plain_number("a step must be a plain number above zero")
  if not step.is_positive() { fail Mistake { line, message: "a rounding step can't be 0" } }
  @expect_token(",")
  mode = Round.from_name(@peek().text)
    else fail @expected("one of {Round.all.map(mode => mode.name).join(", ")}")
  @at += 1
  @expect_token(")")
  :rounding(operand, step, mode)
}

// brackets(FORMULA, RATE above THRESHOLD, RATE above THRESHOLD)
fn Parser.brackets(edit self) -> Form {
  @expect_token("(")
  base = @expression()
  @expect_token(",")
  var rising = List<Bracket>()
  loop {
    line = @peek().line
    rate = @signed_number("a rate must be a plain number")
    @expect_token("above")
    threshold = @signed_number("a threshold must be a plain number")
    if rising.last() is some(previous) and not previous.threshold.is_below(threshold) {
      fail Mistake { line, message: "each threshold has to be higher than the one before" }
    }

    rising.push(Bracket { rate, threshold })
    if not @eat(",") { break }
  }

  @expect_token(")")
  :brackets(base, rising)
}

// sum(GROUP, FORMULA), or the same with count, any or all. With no `(`, those words are names.
fn Parser.name_or_total(edit self) -> Form {
  line = @peek().line
  name = @name("a formula")
  if Aggregate.from_name(name) is not some(operator) or not @eat("(") { return :name(name) }
  group = @group()
  @expect_token(",")
  first = @parsed.terms.size
  operand = @expression()
  @expect_token(")")
  :total(Total { operator, group, first, operand, line })
}

fn Parser.add_term(edit self, take form: Form, line: Int) -> TermId {
  @parsed.terms.push(Term { form, line })
  @parsed.terms.size - 1
}

// ## Tokens

fn Parser.peek(self) -> read Token { @tokens[@at] }

fn Parser.eat(edit self, text: Str) -> Bool {
  if @peek().text != text { return false }
  @at += 1
  true
}

fn Parser.expect_token(edit self, text: Str) {
  if not @eat(text) { fail @expected("`{text}`") }
}

// A number such as 12_500, 0.35 or 7.5%.
fn Parser.number(edit self) -> Number {
  written = @peek().text.replace("_", "")
  decimal = written.trim_suffix("%")

  // `number.parse` would refuse this too, but just as it does a number that's too long, and the
  // writer has to be told which it is.
  if not is_decimal(decimal) {
    fail Mistake { line: @peek().line, message: "`{@peek().text}` isn't a well-formed number" }
  }

  value = if written.ends_with("%") {
    number.parse(decimal)?.divided_by(number.whole(100))
  } else {
    number.parse(decimal)
  }

  if value is not some(found) or found.is_too_large() {
    fail @expected("a number of up to {number.max_digits} digits")
  }

  @at += 1
  found
}

fn is_decimal(text: Str) -> Bool {
  text.count(".") <= 1
    and text.split('.').all(digits => not digits.is_empty() and digits.bytes.all(c => c.is_digit()))
}

// A number in a place where no other formula will do, as `requirement` tells the writer.
fn Parser.plain_number(edit self, requirement: Str) -> Number {
  if @peek().kind is not :number { fail @unmet(requirement) }
  @number()
}

fn Parser.signed_number(edit self, requirement: Str) -> Number {
  if @eat("-") { @plain_number(requirement).negated() } else { @plain_number(requirement) }
}

fn Parser.name(edit self, wanted: Str = "a name") -> Text {
  token = @peek()
  if token.kind is not :word or keywords.has(token.text) { fail @expected(wanted) }
  name: Text = token.text
  @at += 1
  name
}

fn Parser.expected(self, wanted: Str) -> Mistake { @unmet("expected {wanted}") }

fn Parser.unmet(self, requirement: Str) -> Mistake {
  token = @peek()
  found: Text = if token.kind is :end { "the end" } else { "`{token.text}`" }
  Mistake { line: token.line, message: "{requirement}, but found {found}" }
}
