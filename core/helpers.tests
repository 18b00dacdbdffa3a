import ./condition { Facts }
import ./syntax

// Reads facts that are written as `age == 30 and name == "Ann"`, or as "" for none.
pub fn facts(text: Str) -> Facts {
  var found = Facts()
  if text.is_empty() { return found }
  :all_of(parts) = syntax.parse("true and {text}") else panic("facts are joined by `and`")
  for part in parts[1..] {
    :compare(fact) = part else panic("a fact is a comparison")
    (:field(name), :value(value)) =
      (fact.left, fact.right) else panic("a fact gives a field a value")
    found[name] = value
  }

  found
}
