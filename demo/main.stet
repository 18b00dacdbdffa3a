// A server lists the documents that someone may read. It knows who's asking, its table knows the
// documents' columns, and only another service knows which documents are on legal hold.
import residual { Facts, Rule, RuleSet, Store, parse }

type Access = allow | deny

fn access_rules() -> RuleSet<Access> {
  RuleSet {
    rules: [
      Rule { when: parse(`user.role == "admin"`), outcome: :allow },
      Rule { when: parse("doc.on_hold == true"), outcome: :deny },
      Rule { when: parse("doc.owner == user.id"), outcome: :allow },
      Rule { when: parse("doc.level > user.clearance"), outcome: :deny },
      Rule { when: parse(`doc.level > 3 and user.role == "staff"`), outcome: :allow },
      Rule { when: parse("doc.team in user.teams and doc.level >= 0"), outcome: :allow },
    ],
    otherwise: :deny,
  }
}

const documents = Store { fields: ["doc.owner", "doc.team", "doc.level"] }

data Document { title: Text, owner: Int, team: Text, level: Int }

const table_rows: List<Document> = [
  Document { title: "Roadmap", owner: 1, team: "design", level: 1 },
  Document { title: "Salaries", owner: 2, team: "design", level: 4 },
  Document { title: "Diary", owner: 7, team: "sales", level: 5 },
  Document { title: "Lawsuit", owner: 7, team: "legal", level: 2 },
  Document { title: "Leads", owner: 3, team: "sales", level: 0 },
]

fn Document.columns(self) -> Facts {
  Map.of_pairs([
    ("doc.owner", :number(@owner)),
    ("doc.team", :text(@team)),
    ("doc.level", :number(@level)),
  ])
}

fn is_on_hold(document: Document) -> Bool { document.title == "Lawsuit" }

fn main() {
  rules = access_rules()
  user: Facts = Map.of_pairs([
    ("user.id", :number(7)),
    ("user.role", :text("staff")),
    ("user.clearance", :number(2)),
    ("user.teams", :list([:text("design"), :text("web")])),
  ])

  Console.print("The rules that remain:\n{rules.specialize(user)}\n")

  filter = rules.filter_for(:allow, user, documents)
  Console.print("In the store: {filter.in_store}")
  Console.print("Afterward:    {filter.afterward}\n")

  for document in table_rows {
    // A real store would get this part as its query, and return only the rows that meet it.
    var record = document.columns()
    if not filter.in_store.holds(record) { continue }

    record["doc.on_hold"] = :flag(is_on_hold(document))
    if filter.afterward.holds(record) { Console.print("May read {document.title}") }
  }
}
