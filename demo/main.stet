// Looks up a name that was only heard, first with Soundex and then with a table of its own. The
// name can be given as an argument.

import soundalike { Index, Options, Rule, Scheme, Step, soundex }

data Colleague { name: Text, extension: Int }

const staff: List<Colleague> = [
  Colleague { name: "Catherine", extension: 201 },
  Colleague { name: "Kathryn", extension: 202 },
  Colleague { name: "Christopher", extension: 203 },
  Colleague { name: "Charlotte", extension: 204 },
  Colleague { name: "Geoffrey", extension: 205 },
  Colleague { name: "Philippa", extension: 206 },
]

// Letters that have no rule here, such as r and n, stand for themselves.
fn english() -> Scheme {
  var rules: List<Rule> = [
    Rule { letters: "c", followed_by: [:one_of("eiy")], readings: ["S"] },
    Rule { letters: "c", readings: ["K"] },
    Rule { letters: "ch", readings: ["X", "K"] },  // Charlotte or Christopher
    Rule { letters: "g", followed_by: [:one_of("eiy")], readings: ["J", "G"] },
    Rule { letters: "ph", readings: ["F"] },
    Rule { letters: "sh", readings: ["X"] },
    Rule { letters: "th", readings: ["θ", "T"] },
    Rule { letters: "h", readings: [""] },
  ]

  for vowel in "aeiouy".chars { rules.push(Rule { letters: "{vowel}", readings: ["-"] }) }
  Scheme.new(rules, Options { merge_repeats: true })
}

fn look_up(title: Str, take scheme: Scheme, query: Str) {
  var directory = Index<Colleague>.new(scheme)
  for colleague in staff {
    if directory.add(colleague.name, colleague) != :complete {
      Log.line("{colleague.name} may be hard to find")
    }
  }

  results = directory.search(query)
  Console.print("{title}: {query} is read as {results.query.keys.join(" or ")}")
  if results.is_truncated() { Console.print("  Some readings were left out.") }
  if results.matches.is_empty() { Console.print("  Nobody sounds like that.") }
  for found in results.matches {
    Console.print("  {found.word}, extension {found.item.extension}, shares {found.key}")
    Console.print("    stored: {shown(found.trace())}")
    Console.print("    query:  {shown(found.query_trace())}")
  }
}

// Leaves out the steps that wrote nothing.
fn shown(steps: [Step]) -> Text {
  steps.filter(step => not step.written.is_empty()).map(step => "{step}").join(", ")
}

fn main() {
  query = Env.args().map(arg => "{arg}").join(" ")
  heard = if query.is_empty() { "Katrin" } else { query }
  look_up("Soundex", soundex(), heard)
  look_up("Own rules", english(), heard)
}
