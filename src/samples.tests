// Short ways to write courses and equivalents. A name that begins with U is in the catalog.
import ./courses { Class, Code, College, Course, Credits, Listing, Year }
import ./search { Rules }
import ./trails { Equivalent, Refusal }

pub fn code(name: Str) -> Code { Code.read(name) else panic("a test's code is valid") }

pub fn course(name: Str) -> Course {
  Course { college: College.read("Elm") else panic("that's a name"), code: code(name) }
}

pub fn class(id: Int, name: Str, credits: Credits = 3) -> Class {
  Class { id, course: course(name), credits }
}

fn year(text: Str) -> Year? { Year(try text.to_int()) }

// Reads "A>B" or "A+B>C", and then any years, as in "A>B@2020-2024" or "A>B@-2019".
pub fn equivalent(text: Str, id: Int = 0) -> Frozen<Equivalent> {
  (link, years) = text.cut('@')
  (from_year, to_year) = (years else "").cut('-')
  (sources, some(to)) = link.cut('>') else panic("an equivalent has a target")
  (first, second) = sources.cut('+')
  Frozen.of(Equivalent {
    id,
    first: course(first),
    second: second.map(name => course(name)),
    to: if to.starts_with("U") { :catalog(code(to)) } else { :course(course(to)) },
    from_year: year(from_year),
    to_year: year(to_year else ""),
  })
}

// Reads a list such as "A>U1 B>U2".
pub fn refusals(text: Str) -> Set<Refusal> {
  Set.of(text.words().map(word => {
    (from, some(to)) = word.cut('>') else panic("a refusal has a target")
    Refusal { course: course(from), catalog: code(to) }
  }))
}

// Each name is a class of three credits, and the ids count from 1.
pub fn classes(names: Str) -> List<Class> {
  var all = List<Class>()
  for name in names.words() { all.push(class(all.size + 1, name)) }
  all
}

pub fn rules(equivalents: Str, refused: Str = "") -> Rules {
  var all = List<Frozen<Equivalent>>()
  for text in equivalents.words() { all.push(equivalent(text, all.size + 1)) }
  catalog = Map.of(["U1", "U2", "U3"], name => (code(name), Listing { credits: 4 }))
  Rules { catalog, equivalents: all, refusals: refusals(refused) }
}
