// Looks up a name that was only heard, first with Soundex and then with a table of its own. Any of
// the name's words can be given as arguments.

import soundalike { NameIndex, Options, Rule, Scheme, Step, soundex }

data Colleague { name: Text, extension: Int }

const staff: List<Colleague> = [
  Colleague { name: "Catherine Smith", extension: 201 },
  Colleague { name: "Kathryn Smyth-Lee", extension: 202 },
  Colleague { name: "Christopher Jones", extension: 203 },
  Colleague { name: "Charlotte O’Brien", extension: 204 },
  Colleague { name: "Geoffrey Schmidt", extension: 205 },
  Colleague { name: "Philippa Jones", extension: 206 },
]

// Letters that have no rule here, such as r and n, stand for themselves.
fn english() -> Scheme {
  var rules: List<Rule> = [
    Rule { letters: "c", followed_by: [:one_of("eiy")], readings: ["S"] },
    Rule { letters: "c", readings: ["K"] },
    Rule { letters: "ch", readings: ["X", "K"] },  // Charlotte or Christopher
    Rule { letters: "g", followed_by: [:one_of("eiy")], readings: ["J", "G"] },
    Rule { letters: "ph", readings: ["F"] },
    Rule { letters: "sh", readings: ["X"] },
    Rule { letters: "th", readings: ["θ", "T"] },
    Rule { letters: "h", readings: [""] },
  ]

  for vowel in "aeiouy".chars { rules.push(Rule { letters: "{vowel}", readings: ["-"] }) }
  Scheme.new(rules, Options { merge_repeats: true })
}

fn look_up(title: Str, take scheme: Scheme, query: Str) {
  var directory = NameIndex<Colleague>.new(scheme)
  for colleague in staff {
    if directory.add(colleague.name, colleague) != :complete {
      Log.line("{colleague.name} may be hard to find")
    }
  }

  results = directory.search(query)
  keys = results.query.map(word => word.encoding.keys.join(" or "))
  Console.print("{title}: {query} is read as {keys.join(", then ")}")
  if results.is_truncated() { Console.print("  Some readings were left out.") }
  if results.matches.is_empty() { Console.print("  Nobody sounds like that.") }
  for found in results.matches {
    Console.print("  {found.name}, extension {found.item.extension}, distance {found.distance}")
    for pair in found.pairs {
      Console.print("    {pair.word} shares {pair.key} with {pair.query_word}")
      Console.print("      stored: {shown(pair.trace())}")
      Console.print("      query:  {shown(pair.query_trace())}")
    }
  }
}

// Leaves out the steps that wrote nothing.
fn shown(steps: [Step]) -> Text {
  steps.filter(step => not step.written.is_empty()).map(step => "{step}").join(", ")
}

fn main() {
  query = Env.args().map(arg => "{arg}").join(" ")
  heard = if query.is_empty() { "Katrin" } else { query }
  look_up("Soundex", soundex(), heard)
  look_up("Own rules", english(), heard)
}
