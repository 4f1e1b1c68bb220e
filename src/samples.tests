// Short ways to write courses and equivalents. A name that begins with U is in the catalog.
import json
import ./courses { Class, Code, College, Course, Credits, Listing }
import ./search { Rules }
import ./trails { Equivalent, Refusal }

pub fn code(name: Str) -> Code { Code.read(name) else panic("a test's code is valid") }

pub fn course(name: Str) -> Course {
  Course { college: College.read("Elm") else panic("that's a name"), code: code(name) }
}

pub fn class(id: Int, name: Str, credits: Credits = 3) -> Class {
  Class { id, course: course(name), credits }
}

pub fn course_json(code: Str, college: Str) -> json.Writer {
  json.object().put("college", college).put("code", code)
}

// Reads "A>B" or "A+B>C", and then any years, as in "A>B@2020-2024" or "A>B@-2019". Nothing is
// respelled or checked, so a test can send the server a wrong one.
pub fn equivalent_json(text: Str, college: Str) -> json.Writer {
  (link, years) = text.cut('@')
  (from_year, to_year) = (years else "").cut('-')
  (sources, some(to)) = link.cut('>') else panic("an equivalent has a target")
  (first, second) = sources.cut('+')
  target = if to.starts_with("U") {
    json.object().put("catalog", to)
  } else {
    json.object().object("course", course_json(to, college))
  }

  var body = json.object().object("first", course_json(first, college)).object("to", target)
  if second is some(name) { body = body.object("second", course_json(name, college)) }
  if from_year.to_int() is some(year) { body = body.put("from_year", year) }
  if to_year?.to_int() is some(year) { body = body.put("to_year", year) }
  body
}

pub fn equivalent(text: Str, id: Int = 0) -> Frozen<Equivalent> {
  body = equivalent_json(text, "Elm").put("id", id).finish()
  Frozen.of(json.try_decode<Equivalent>(body) else panic("a test's equivalent is valid"))
}

// Reads a list such as "A>U1 B>U2".
pub fn refusals(text: Str) -> Set<Refusal> {
  Set.of(text.words().map(word => {
    (from, some(to)) = word.cut('>') else panic("a refusal has a target")
    Refusal { course: course(from), catalog: code(to) }
  }))
}

// Each name is a class of three credits, and the ids count from 1.
pub fn classes(names: Str) -> List<Class> {
  var all = List<Class>()
  for name in names.words() { all.push(class(all.size + 1, name)) }
  all
}

pub fn rules(equivalents: Str, refused: Str = "") -> Rules {
  var all = List<Frozen<Equivalent>>()
  for text in equivalents.words() { all.push(equivalent(text, all.size + 1)) }
  catalog = Map.of(["U1", "U2", "U3"], name => (code(name), Listing { credits: 4 }))
  Rules { catalog, equivalents: all, refusals: refusals(refused) }
}
