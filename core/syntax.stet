// Conditions as text, such as `doc.owner == user.id or not (doc.level > 2)`.
import json
import scan { ParseError, Scanner }

import ./condition { Comparison, Condition, Operand }
import ./value { Operator, Value }

// How deep parentheses, lists and `not` may nest, so that a text can't overflow the stack.
pub const max_nesting = 200

type Depth = Int where 0 <= it <= max_nesting

const name_characters = ascii_set_where(c => c.is_letter() or c.is_digit() or c is '_' | '.')
const keywords: List<Text> = ["and", "or", "not", "in", "contains", "true", "false", "null"]

pub fn parse(text: Str) -> Condition fails ParseError {
  var input = scan.new(text)
  condition = parse_any_of(edit input, 0)
  input.expect_end()
  condition
}

fn parse_any_of(edit input: Scanner, depth: Depth) -> Condition fails ParseError {
  decreases 3 * (max_nesting - depth) + 2
  claim input.remaining() <= old input.remaining()

  var parts: List<Condition> = [parse_all_of(edit input, depth)]
  while eat_keyword(edit input, "or") { parts.push(parse_all_of(edit input, depth)) }
  if parts.size == 1 { parts.remove(0) } else { :any_of(parts) }
}

fn parse_all_of(edit input: Scanner, depth: Depth) -> Condition fails ParseError {
  decreases 3 * (max_nesting - depth) + 1
  claim input.remaining() <= old input.remaining()

  var parts: List<Condition> = [parse_term(edit input, depth)]
  while eat_keyword(edit input, "and") { parts.push(parse_term(edit input, depth)) }
  if parts.size == 1 { parts.remove(0) } else { :all_of(parts) }
}

fn parse_term(edit input: Scanner, depth: Depth) -> Condition fails ParseError {
  decreases 3 * (max_nesting - depth)
  claim input.remaining() <= old input.remaining()

  if eat_keyword(edit input, "not") {
    return :negated(parse_term(edit input, deeper(input, depth)))
  }

  if not input.eat_token("(") { return parse_comparison(edit input, depth) }

  inner = parse_any_of(edit input, deeper(input, depth))
  input.expect_token(")")
  inner
}

fn parse_comparison(edit input: Scanner, depth: Depth) -> Condition fails ParseError {
  claim input.remaining() <= old input.remaining()

  left = parse_operand(edit input, depth)
  (operator, is_negated) = parse_operator(edit input) else {
    if left is :value(:flag(answer)) { return :constant(answer) }
    fail input.error("expected an operator, such as ==")
  }

  compared =
    Condition.compare(Comparison { left, operator, right: parse_operand(edit input, depth) })
  if is_negated { :negated(compared) } else { compared }
}

// Also returns whether the operator is negated.
fn parse_operator(edit input: Scanner) -> (Operator, Bool)? fails ParseError {
  claim input.remaining() <= old input.remaining()

  if input.eat_token("==") { return (:equal, false) }
  if input.eat_token("!=") { return (:equal, true) }
  if input.eat_token("<=") { return (:at_most, false) }
  if input.eat_token("<") { return (:less, false) }
  if input.eat_token(">=") { return (:at_least, false) }
  if input.eat_token(">") { return (:greater, false) }
  if eat_keyword(edit input, "contains") { return (:contains, false) }

  is_negated = eat_keyword(edit input, "not")
  if eat_keyword(edit input, "in") { return (:is_in, is_negated) }
  if is_negated { fail input.error("expected `in` after `not`") }
  none
}

fn parse_operand(edit input: Scanner, depth: Depth) -> Operand fails ParseError {
  claim input.remaining() <= old input.remaining()

  if input.eat_token("$") { return :field(parse_text(edit input)) }

  _ = input.skip_to_token()
  var ahead = copy input
  word = ahead.eat_word(name_characters)
  if not is_plain_name(word) { return :value(parse_value(edit input, depth)) }

  input = ahead
  :field(word)
}

fn parse_value(edit input: Scanner, depth: Depth) -> Value fails ParseError {
  decreases 2 * (max_nesting - depth)
  claim input.remaining() <= old input.remaining()

  if eat_keyword(edit input, "null") { return :null }
  if eat_keyword(edit input, "true") { return :flag(true) }
  if eat_keyword(edit input, "false") { return :flag(false) }
  if input.eat_token("[") { return :list(parse_items(edit input, deeper(input, depth))) }

  match input.skip_to_token() {
    some('"') => :text(parse_text(edit input))
    some('-' | '0'..='9') => :number(parse_number(edit input))
    else => fail input.error("expected a value")
  }
}

fn parse_items(edit input: Scanner, depth: Depth) -> List<Value> fails ParseError {
  decreases 2 * (max_nesting - depth) + 1
  claim input.remaining() <= old input.remaining()

  if input.eat_token("]") { return [] }

  var items: List<Value> = [parse_value(edit input, depth)]
  while input.eat_token(",") { items.push(parse_value(edit input, depth)) }
  input.expect_token("]")
  items
}

fn parse_number(edit input: Scanner) -> Int fails ParseError {
  claim input.remaining() <= old input.remaining()

  start = input.offset()
  _ = input.eat("-")
  input.skip_while(name_characters)  // So that 1.5 and 2x are refused whole.
  input.text_since(start).to_int()
    else fail input.error_at(start, "expected a whole number that fits in 64 bits")
}

// A text is written as in JSON.
fn parse_text(edit input: Scanner) -> Text fails ParseError {
  claim input.remaining() <= old input.remaining()

  _ = input.skip_to_token()
  start = input.offset()
  input.expect_token("\"")
  while not input.eat("\"") {
    if input.is_at_end() { fail input.error_at(start, "this text has no closing quote") }
    _ = input.eat("\\")
    _ = input.next()
  }

  json.try_decode<Text>(input.text_since(start))
    else fail input.error_at(start, "this text has a bad escape or a control character")
}

fn eat_keyword(edit input: Scanner, keyword: Str) -> Bool {
  input.eat_keyword(keyword, name_characters)
}

fn deeper(input: Scanner, depth: Depth) -> Depth fails ParseError {
  claim if succeeds { result == depth + 1 }

  if depth >= max_nesting {
    fail input.error("this is nested more than {max_nesting} deep")
  }

  depth + 1
}

// Any other name is written in quotes after a dollar sign.
fn is_plain_name(name: Str) -> Bool {
  name.get(0) is some(first)
    and (first.is_letter() or first == '_')
    and name.skip(0, name_characters) == name.size
    and not keywords.any(keyword => keyword == name)
}

pub fn condition_text(condition: Condition) -> Text {
  claim terminates
  claim never panics except ["deep recursion"]

  match condition {
    :constant(answer) => "{answer}"
    :compare(comparison) => comparison_text(comparison, comparison.operator.symbol)
    :negated(:compare(comparison)) if comparison.operator == :equal =>
      comparison_text(comparison, "!=")
    :negated(:compare(comparison)) if comparison.operator == :is_in =>
      comparison_text(comparison, "not in")
    :negated(inner) => "not ({condition_text(inner)})"
    :all_of([]) => "true"
    :any_of([]) => "false"
    :all_of(parts) => parts.map(part_text).join(" and ")
    :any_of(parts) => parts.map(part_text).join(" or ")
  }
}

fn part_text(part: Condition) -> Text {
  if part is :all_of(_) | :any_of(_) { "({condition_text(part)})" } else { condition_text(part) }
}

fn comparison_text(comparison: Comparison, symbol: Str) -> Text {
  "{operand_text(comparison.left)} {symbol} {operand_text(comparison.right)}"
}

fn operand_text(operand: Operand) -> Text {
  match operand {
    :field(name) if is_plain_name(name) => name
    :field(name) => "${json.quote(name)}"
    :value(value) => value_text(value)
  }
}

pub fn value_text(value: Value) -> Text {
  match value {
    :null => "null"
    :flag(flag) => "{flag}"
    :number(number) => "{number}"
    :text(text) => json.quote(text)
    :list(items) => "[{items.map(value_text).join(", ")}]"
  }
}
