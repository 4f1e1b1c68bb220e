// How courses are named and measured. A name is put in one spelling as it's read, so that a refusal
// or an equivalent can't be missed because of its case, its spacing or its typesetting. A change to
// that spelling needs a migration for the names that are already stored.
import json { Json }
import sql { Row }
import unicode
import ./grades { Grade, Minimum }

pub type Amount = Decimal(2)

// What one course is worth.
pub type Credits = Amount where 0.01 <= it <= 100

pub type System = semester | quarter
pub System is Json
pub System is Row

// A hundredth of a quarter credit would round down to nothing.
pub fn is_worth_something(credits: Credits, system: System?) -> Bool {
  system != System.quarter or credits >= 0.02
}

// It's a u16 because an estimate may copy and hash two for each of 100,000 equivalents.
pub type Year = u16 where 1900 <= it <= 2100

// Both ends are inclusive. A missing year fails if there's either.
pub fn is_within(year: Year?, from_year: Year?, to_year: Year?) -> Bool {
  taken = year else return from_year is none and to_year is none
  (from_year else taken) <= taken <= (to_year else taken)
}

pub type Title = Text where 1 <= it.char_count() <= 200

// A course's code, in capitals and with no spaces or hyphens, such as MATH101.
pub type Code { spelling: Text }

pub Code is Shown {
  fn text(self) -> Text { @spelling }
}

pub Code is FromText {
  misfit = "must be a course code of 1 to 30 characters"

  fn read(text: Str) -> Code? {
    Code { spelling: try checked(words(text).join("").replace("-", ""), 30) }
  }

  // Only names that `read` has spelled are stored.
  inline fn read_saved(text: Str) -> Code? { Code { spelling: text } }
}

// A college's name, in capitals and with one space between its words.
pub type College { spelling: Text }

pub College is Shown {
  fn text(self) -> Text { @spelling }
}

pub College is FromText {
  misfit = "must be a college's name of 1 to 100 characters"

  fn read(text: Str) -> College? {
    College { spelling: try checked(without_case_marks(words(text).join(" ")), 100) }
  }

  inline fn read_saved(text: Str) -> College? { College { spelling: text } }
}

// What the catalog says of one of the university's courses.
pub data Listing { credits: Credits, min_grade: Minimum? = none }

// A course at another college. The university's own are known by their codes alone.
pub data Course is Json, Row { college: College, code: Code }

// A course as one of an applicant's transcripts lists it.
pub data Line is Json, Row {
  id: Int,
  course: Course,
  title: Text,
  credits: Credits,
  grade: Grade? = none,
  year: Year? = none,
  system: System? = none,  // Credits are a semester's unless this says otherwise.
} where is_worth_something(credits, system)

// A course that an applicant really took, as opposed to a copy of it on a later transcript.
pub data Class is Json {
  id: Int,
  course: Course,
  credits: Credits,
  grade: Grade? = none,
  year: Year? = none,
  system: System? = none,
} where is_worth_something(credits, system)

pub fn Line.as_class(self) -> Class {
  claim result.id == @id and result.course == @course and result.credits == @credits
  claim result.grade == @grade and result.year == @year and result.system == @system

  Class { id: @id, course: @course, credits: @credits, grade: @grade, year: @year, system: @system }
}

pub fn Class.has_passed(self) -> Bool { @grade is not some(:f | :w) }

// What a class earned, in thirds of a hundredth of a semester credit, so that sums are exact.
pub fn Class.thirds(self) -> Int {
  claim result == @credits.units * if @system is some(:quarter) { 2 } else { 3 }
  claim 3 <= result <= 30_000

  if @system == System.quarter { @credits.units * 2 } else { @credits.units * 3 }
}

// What these classes earned together in semester credits, rounded down to a hundredth. Claims use
// `hundredths_earned`, and the code uses `worth`, so that one slip can't change both.
pub spec fn hundredths_earned(classes: [Class]) -> Int { classes.sum(Class.thirds) / 3 }

pub fn worth(classes: [Class]) -> Amount {
  claim result.units == hundredths_earned(classes)

  Amount.units(classes.sum(Class.thirds) / 3)
}

// A name's words, in capitals and as a keyboard would type them.
fn words(text: Str) -> List<Text> {
  var typed = ""

  // A small letter can have two capitals, as ß has ẞ and SS.
  for c in unicode.upper(unicode.lower(unicode.nfc(text))).chars {
    if not unicode.is_default_ignorable(c) { typed.push_char(as_typed(c)) }
  }

  typed.words().map(word => copy word)
}

// Typeset pages and phones put these in place of a keyboard's space, hyphen and apostrophe.
fn as_typed(c: Char) -> Char {
  if c.is_space() { return ' ' }
  if unicode.category(c) == :dash_punctuation or c == '−' { return '-' }
  if c is '‘' | '’' | 'ʻ' | 'ʼ' { '\'' } else { c }
}

// Takes out the marks that come and go with case: Turkish dots the capital of i, and Greek drops or
// changes its accents in capitals.
fn without_case_marks(capitals: Str) -> Text {
  var kept = "", letter = ' '
  for c in unicode.nfd(capitals).chars {
    if c is not '\u{300}'..='\u{36f}' {
      letter = c
    } else if is_greek_letter(letter) or (letter == 'I' and c == '\u{307}') {
      continue
    }

    kept.push_char(c)
  }

  kept
}

fn is_greek_letter(c: Char) -> Bool { unicode.is_letter(c) and unicode.script(c) == :greek }

// Returns none if the name is empty, is too long or can't be printed.
fn checked(name: Str, max_chars: Int) -> Text? {
  composed = unicode.nfc(name)
  if not 1 <= composed.char_count() <= max_chars { return none }
  if composed.char_list().any(c => c.is_unsafe_to_print()) { return none }
  composed
}
