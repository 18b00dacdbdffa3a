import ./residual { Rule, parse }

type Documents {}

test "a table is a store with its fields" {
  documents = Table<Documents>.new([("owner", :bigint("d.owner_id")), ("team", :text("team"))])
  expect documents.store() == Store { fields: ["owner", "team"] }
}

test "a description that gives a field twice is refused" {
  fields: List<(Text, Column<Documents>)> = [
    ("team", :text("team")),
    ("level", :smallint("level")),
    ("team", :varchar("squad")),
  ]
  expect Table.new(fields) fails RepeatedField { field: "team" }
  expect "{RepeatedField { field: "team" }}" == "the table's description gives the field team twice"
}

test "two fields may have the same column" {
  expect Table<Documents>.new([("team", :text("team")), ("squad", :text("team"))]) succeeds
}

fn expect_counted_in_full(text: Str) {
  table = Table<Documents>.new([("team", :text("team")), ("tags", :text_array("tags"))])
  known: Facts = Map.of_pairs([("one", :text(text)), ("two", :list([:text(text), :text("a")]))])
  when = parse(each("team == one", "team in two", "tags contains one", "tags == two"))
  rules = RuleSet { rules: [Rule { when, outcome: true }], otherwise: false }
  filter = table.filter_for(rules, true, known)
  sent = filter.sql.untyped.values().sum(value => if value is :text(part) { part.size } else { 0 })
  expect sent <= Bulk.of(filter.in_store).bytes
}

test "a text that's all escapes is counted as at least what's sent" {
  expect_counted_in_full(each("\\", "\"", "\u{1}").repeat(1_000))
}

test "any text is counted as at least what's sent" (text: Text) {
  expect_counted_in_full(text.repeat(100))
}
