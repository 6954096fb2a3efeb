// Boards for the tests in this folder.
import ./entries { Citation, Entry }
import ./patterns { all_slots, spelled }
import ./plan { Meaning }

// The properties are named a, b, c and so on.
pub fn board_of(
  property_count: Size,
  cases: List<Case>,
  impossibilities: List<Impossibility> = [],
) -> Board {
  Board {
    id: "p",
    heading: Heading { title: "Odd order", theorem: "G is solvable." },
    properties: all_slots[..property_count].map(slot => {
      Property { slot, meaning: Meaning { name: "abcdef"[slot..slot + 1], definition: "" } }
    }),
    is_archived: false,
    team: [person("Ann"), person("Bo"), person("Cy")],
    lead: person("Ann"),
    me: person("Ann"),
    is_led_by_me: true,
    cases,
    impossibilities,
  }
}

fn person(name: Str) -> Person { Person { id: name, name } }

pub fn case_of(number: Int, owner: Str, letters: Str, progress: Progress = :working) -> Case {
  scope = Scope { pattern: spelled(letters), note: "" }
  Case { number, owner: person(owner), scope, progress, is_mine: false }
}

pub fn citing(take case: Case, entry: Entry, letters: Str) -> Case {
  case.scope.citations = case.scope.citations + [Citation { entry, pattern: spelled(letters) }]
  case
}

pub fn impossibility_of(number: Int, letters: Str, verdict: Verdict) -> Impossibility {
  argument = Argument { pattern: spelled(letters), reason: "By Sylow." }
  Impossibility { number, author: person("Bo"), argument, verdict, is_mine: false }
}
