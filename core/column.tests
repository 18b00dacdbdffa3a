import ./condition { Comparison }
import ./syntax

fn value(text: Str) -> Value {
  :compare(Comparison { right: :value(found), .. }) =
    syntax.parse("a == {text}") else panic("it's a value")
  found
}

test "a number column holds its own range" {
  expect Scalar.smallint.can_hold(:number(each(-32_768, 32_767)))
  expect not Scalar.smallint.can_hold(:number(each(-32_769, 32_768)))
  expect Scalar.integer.can_hold(:number(each(-2_147_483_648, 2_147_483_647)))
  expect not Scalar.integer.can_hold(:number(each(-2_147_483_649, 2_147_483_648)))
}

test "a uuid column holds only the usual spelling" {
  expect Scalar.uuid.can_hold(:text("a0eebc99-9c0b-4ef8-bb6d-6bb9bd380a11"))
  other = each(
    "A0EEBC99-9C0B-4EF8-BB6D-6BB9BD380A11",
    "a0eebc999c0b4ef8bb6d6bb9bd380a11",
    "a0ee-bc999c0b-4ef8-bb6d-6bb9bd380a11",
    "g0eebc99-9c0b-4ef8-bb6d-6bb9bd380a11",
    "a0eebc99-9c0b-4ef8-bb6d-6bb9bd380a111",
    "",
  )
  expect not Scalar.uuid.can_hold(:text(other))
}

test "values that a column can't hold are left out of a list" {
  expect ColumnType.single(:smallint).check_for(:is_in, value(`[2, "3", null, 40000, [2]]`))
    == :or_null(:one_of([:number(2)]))
  expect ColumnType.array(:text).check_for(:is_in, value(`["a", ["a", null], ["\u0000"], [1]]`))
    == :one_of([value(`["a", null]`)])
}

test "a limit is cut at its first zero character" {
  text = ColumnType.single(:text)
  limit = value(`"web\u0000s\u0000"`)
  expect text.check_for(each(:less, :at_most), limit) == :text_limit(:at_most, "web")
  expect text.check_for(each(:greater, :at_least), limit) == :text_limit(:greater, "web")
}

test "only numbers and texts have limits, and only arrays have items" {
  expect ColumnType.single(:boolean).check_for(:greater, :flag(false)) == :fails_always
  expect ColumnType.single(:bigint).check_for(:less, :text("2")) == :fails_always
  expect ColumnType.array(:bigint).check_for(:less, :number(2)) == :fails_always
  expect ColumnType.single(:text).check_for(:contains, :text("e")) == :fails_always
  expect ColumnType.array(:smallint).check_for(:contains, :number(40_000)) == :fails_always
  expect ColumnType.array(:smallint).check_for(:contains, :null) == :has_item(:null)
}

test "a negated limit on a number becomes the opposite limit, or null" {
  expect ColumnType.single(:smallint).check_for(:greater, :number(2), is_negated: true)
    == :or_null(:number_limit(:at_most, 2))
  expect ColumnType.single(:text).check_for(:greater, :number(2), is_negated: true)
    == :negated(:fails_always)
}

test "a limit on a time is moved to the start of a second" {
  time = ColumnType.single(:time)
  expect time.check_for(:less, :number(5)) == :number_limit(:less, 5)
  expect time.check_for(:at_most, :number(5)) == :number_limit(:less, 6)
  expect time.check_for(:greater, :number(5)) == :number_limit(:at_least, 6)
  expect time.check_for(:greater, :number(5), is_negated: true) == :or_null(:number_limit(:less, 6))
}

test "a limit that no time can have is moved to the next that one can" {
  time = ColumnType.single(:time)
  expect time.check_for(:less, :number(first_second - 1)) == :number_limit(:less, first_second)
  expect time.check_for(:at_most, :number(last_second)) == :number_limit(:less, infinity)
  expect time.check_for(:at_most, :number(infinity)) == :number_limit(:at_most, infinity)
  expect time.check_for(:equal, :number(last_second + 1)) == :fails_always
}

test "a time that's asked for is put between two limits, and so is a list" {
  time = ColumnType.single(:time)
  expect time.check_for(:equal, :number(5))
    == :both(:number_limit(:at_least, 5), :number_limit(:less, 6))
  expect time.check_for(:is_in, value(`[9, "7", 5]`)) == :both(
    :both(:number_limit(:at_least, 5), :number_limit(:less, 10)),
    :one_of([:number(9), :number(5)]),
  )
}
