type Documents {}

test "a table is a store with its fields" {
  documents = Table<Documents>.new([("owner", :bigint("d.owner_id")), ("team", :text("team"))])
  expect documents.store() == Store { fields: ["owner", "team"] }
}

test "a description that gives a field twice is refused" {
  fields: List<(Text, Column<Documents>)> = [
    ("team", :text("team")),
    ("level", :smallint("level")),
    ("team", :varchar("squad")),
  ]
  expect Table.new(fields) fails RepeatedField { field: "team" }
  expect "{RepeatedField { field: "team" }}" == "the table's description gives the field team twice"
}

test "two fields may have the same column" {
  expect Table<Documents>.new([("team", :text("team")), ("squad", :text("team"))]) succeeds
}
