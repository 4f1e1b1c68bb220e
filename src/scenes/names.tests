// How names are spelled, and what becomes of those that an earlier build stored.
import sql
import server/scenarios
import server/test_db
import ../courses { Code, College }
import ./cases { with_case, with_old_case }
import ./requests { accept, approve, enter, refuse }

with scenarios

// ## Names as they are entered

test "a refusal holds when its names are pasted from a typeset page" {
  with_case("", [], case => {
    expect accept(case.office, "BIO-101>U1", college: "St. Mary's").status() == 201
    expect enter(case.ann, "BIO-101", college: "St. Mary's").status() == 201
    expect case.ann.get("/estimate").json_at("credits") == "3.00"

    (college, code) = each(
      ("St. Mary's", "BIO\u{2011}101"),
      ("St. Mary's", "BIO-101\u{200b}"),
      ("St. Mary\u{2019}s", "BIO-101"),
    )

    expect refuse(case.prof, code, "U1", college).status() == 201
    expect case.ann.get("/estimate").json_at("credits") == "0.00"
  })
}

test "a refusal holds in Turkish or Greek capitals" {
  (small, capitals, shown) = each(
    ("Boğaziçi Üniversitesi", "BOĞAZİÇİ ÜNİVERSİTESİ", "BOĞAZIÇI ÜNIVERSITESI"),
    ("Πανεπιστήμιο", "ΠΑΝΕΠΙΣΤΗΜΙΟ", "ΠΑΝΕΠΙΣΤΗΜΙΟ"),
  )

  with_case("", [], case => {
    expect accept(case.office, "MATH101>U1", college: small).status() == 201
    expect enter(case.ann, "MATH101", 4, college: capitals).status() == 201
    expect case.ann.get("/courses").text_at("items.0.course.college") == shown
    expect case.summary() == "4.00: U1=4.00 by [1]"

    for college in [small, capitals] {
      id = refuse(case.prof, "MATH101", "U1", college: college).int_at("id")
      expect case.outcomes() == [:refused] and case.figures() == "0.00 0.00 0.00"
      expect case.prof.delete("/refusals/{id}").status() == 204
    }
  })
}

test "other accents still make another college" {
  with_case("", [], case => {
    expect accept(case.office, "MATH101>U1", college: "Université Laval").status() == 201
    expect enter(case.ann, "MATH101", 4, college: "UNIVERSITE LAVAL").status() == 201
    expect case.outcomes() == [:no_equivalent]
  })
}

// ## Names that were stored

// Ann has the same course under two spellings, and so do the catalog, the table and the refusals.
const typeset_rows: Sql = """
  insert into catalog_course values
    ('U\u{2011}1', 'Art', 4), ('U2', 'Art', 4), ('U\u{2013}2', 'Art', 4);
  insert into course (applicant_id, college, code, title, credits) values
    (2, 'E\u{ad}LM \u{200b}', 'A\u{2010}', 'Art', 3), (2, 'ELM', 'A\u{feff}', 'Art', 2),
    (2, 'O\u{2019}K\u{2013}\u{1e9e}', 'B', 'Art', 1);
  insert into equivalent (first_college, first_code, to_catalog) values
    ('ELM', 'A\u{2212}', 'U\u{2011}1'), ('ELM', 'A', 'U\u{2011}1'), ('ELM', 'A', 'U2'),
    ('O''K-SS', 'B', 'U\u{2013}2');
  insert into refusal (college, code, catalog, reason, faculty_id) values
    ('O\u{2bb}K-SS', 'B', 'U2', 'No lab', 3), ('O\u{2018}K-SS', 'B', 'U2', 'No lab', 3);
  insert into approval (applicant_id, catalog, class_ids, faculty_id)
  values (2, 'U\u{2011}1', array[1], 3)
  """

test "names that were stored with typeset characters are respelled, and their rulings hold" {
  with_old_case(typeset_rows, migrations: 12, case => {
    // The approval is respelled too, but has no trail on record, so it has to be made again.
    expect case.prof.get("/approvals").text_at("items.0.catalog") == "U1"
    expect approve(case.prof, case.ann_id, "U1", [1]).status() == 201
    reply = case.ann.get("/estimate")
    expect reply.json_at("credits") == "3.00" and reply.text_at("awards.0.catalog") == "U1"
    expect [0, 1, 2].map(at => reply.text_at("courses.{at}.outcome"))
      == ["awarded", "no_equivalent", "refused"]
    expect reply.text_at("courses.2.course.college") == "O'K-SS"
    expect ["/catalog", "/equivalents", "/refusals"].map(
      list => case.prof.get(list).int_at("items.size")
    ) == [2, 3, 1]
  })
}

// The number of migrations that had run before Turkish and Greek names were respelled.
const before_turkish_and_greek = 19

// Ann's two classes, their equivalents and their refusals, as an earlier build spelled them.
const accented_rows: Sql = """
  insert into catalog_course values ('U1', 'Art', 4);
  insert into course (applicant_id, college, code, title, credits) values
    (2, 'BOĞAZİÇİ ÜNİVERSİTESİ', 'MATH101', 'Art', 4), (2, 'ΠΑΝΕΠΙΣΤΉΜΙΟ', 'MATH101', 'Art', 4);
  insert into equivalent (first_college, first_code, to_catalog) values
    ('BOĞAZIÇI ÜNIVERSITESI', 'MATH101', 'U1'), ('ΠΑΝΕΠΙΣΤΉΜΙΟ', 'MATH101', 'U1');
  insert into refusal (college, code, catalog, reason, faculty_id) values
    ('BOĞAZİÇİ ÜNİVERSİTESİ', 'MATH101', 'U1', 'No lab', 3),
    ('ΠΑΝΕΠΙΣΤΗΜΙΟ', 'MATH101', 'U1', 'No lab', 3)
  """

test "a refusal that was stored in Turkish or Greek capitals holds" {
  with_old_case(accented_rows, before_turkish_and_greek, case => {
    expect case.outcomes() == [:refused, :refused] and case.figures() == "0.00 0.00 0.00"
    expect case.estimate().courses.map(each => "{each.line.value.course.college}")
      == ["BOĞAZIÇI ÜNIVERSITESI", "ΠΑΝΕΠΙΣΤΗΜΙΟ"]
    for id in [1, 2] { expect case.prof.delete("/refusals/{id}").status() == 204 }
    expect case.figures() == "4.00 4.00 8.00"
  })
}

// A refusal for each letter in and around the Latin and Greek blocks, with and without accents. Its
// reason has the name as it was stored.
const every_letter: Sql = """
  insert into catalog_course values ('U1', 'Art', 4);
  insert into refusal (college, code, catalog, reason, faculty_id)
  select name, 'C' || row_number() over (), 'U1', name, 3 from (
    select normalize(chr(n) || accents, nfc) as name
    from generate_series(65, 43877) n,
      unnest(array['', '\u{307}', '\u{323}\u{307}\u{301}', '\u{308}\u{342}']) accents
    where n < 1280 or n between 7424 and 8500 or n = 43877) names
  """

test "each stored name is respelled just as a new one would be" {
  with_old_case(every_letter, before_turkish_and_greek, _ => {
    var compared = 0
    for row in test_db.rows("select reason, college from refusal") {
      [some(before), some(after)] = row else panic("those columns can't be null")

      // A code is spelled as a college's name used to be, so this skips what was never stored.
      if Code.read(before).map(code => "{code}") != before { continue }
      expect College.read(before).map(college => "{college}") == after
      compared += 1
    }

    expect compared > 4_000
  })
}

// ## Twins, which are stored rows whose names have come to match

// One college has three spellings, and one equivalent leads from one of those to another.
const twin_rules: Sql = """
  insert into catalog_course values ('U1', 'Art', 4), ('U2', 'Art', 4);
  insert into course (applicant_id, college, code, title, credits, year)
  values (2, 'İZMİR', 'MATH101', 'Art', 4, 2020);
  insert into equivalent (first_college, first_code, to_college, to_code, to_catalog, to_year) values
    ('IZMIR', 'MATH101', null, null, 'U1', 2010), ('İZMIR', 'MATH101', null, null, 'U1', null),
    ('İZMİR', 'MATH101', null, null, 'U1', null), ('İZMİR', 'MATH101', null, null, 'U2', null),
    ('İZMİR', 'MATH101', 'IZMIR', 'MATH101', null, null);
  insert into equivalent (first_college, first_code, second_college, second_code, to_catalog) values
    ('İZMİR', 'MATH101', 'IZMIR', 'MATH101', 'U1'),
    ('İZMİR', 'A', 'İZMİR', 'B', 'U1'), ('IZMIR', 'B', 'IZMIR', 'A', 'U1');
  insert into refusal (college, code, catalog, reason, faculty_id) values
    ('İZMİR', 'MATH101', 'U1', 'No lab', 3), ('IZMIR', 'MATH101', 'U1', 'Too short', 3),
    ('İZMIR', 'MATH101', 'U1', 'Too old', 3);
  insert into approval (applicant_id, catalog, class_ids, step_ids, faculty_id)
  values (2, 'U1', array[1], array[3], 3)
  """

test "equivalents and refusals that now match are all kept, and can't be entered again" {
  with_old_case(twin_rules, before_turkish_and_greek, case => {
    expect case.prof.get("/equivalents").int_at("items.size") == 8
    expect case.prof.get("/refusals").text_at("items.2.reason") == "Too old"
    for id in each([1, 2, 3], [2, 1, 3], [3, 2, 1]) {
      expect case.summary() == "4.00: U2=4.00 by [4]"
      expect refuse(case.prof, "MATH101", "U1", college: "İzmir").status() == 409
      expect case.prof.delete("/refusals/{id}").status() == 204
    }

    // The approval still names its own equivalent.
    expect case.summary() == "4.00: U1=4.00 by [3]"
    for id in 1..=3 {
      expect accept(case.office, "MATH101>U1", college: "İzmir").status() == 409
      expect case.office.delete("/equivalents/{id}").status() == 204
    }

    // One class isn't both halves of the pair whose halves now match.
    expect case.summary() == "4.00: U2=4.00 by [4]"
    expect accept(case.office, "MATH101>U1", college: "İzmir").status() == 201
    expect refuse(case.prof, "MATH101", "U1", college: "İzmir").status() == 201
  })
}

// Ann entered one class under three spellings, and transferred the second to Elm. Faculty approved
// the third, which is worth the least.
const twin_courses: Sql = """
  insert into catalog_course values ('U1', 'Art', 4);
  insert into course (applicant_id, college, code, title, credits) values
    (2, 'İZMİR', 'MATH101', 'Art', 3), (2, 'İZMIR', 'MATH101', 'Art', 4),
    (2, 'IZMIR', 'MATH101', 'Art', 2), (2, 'ELM', 'A', 'Art', 4);
  insert into transfer (applicant_id, from_course_id, to_course_id) values (2, 2, 4);
  insert into equivalent (first_college, first_code, to_catalog) values ('IZMIR', 'MATH101', 'U1');
  insert into approval (applicant_id, catalog, class_ids, step_ids, faculty_id)
  values (2, 'U1', array[3], array[1], 3)
  """

test "an applicant's courses that now match are all kept, and are one class" {
  with_old_case(twin_courses, before_turkish_and_greek, case => {
    expect case.ann.get("/transfers").int_at("items.size") == 1
    expect case.estimate().courses.map(each => each.originals[0]) == [3, 3, 3, 3]
    expect case.figures() == "2.00 0.00 2.00"

    expect case.prof.delete("/approvals/1").status() == 204
    expect case.outcomes() == [:copy_of_original, :awarded, :copy_of_original, :copy_of_original]
    expect case.figures() == "4.00 0.00 4.00"

    case.put_grade(2, "F")
    expect case.outcomes() == [:awarded, :not_passed, :copy_of_original, :copy_of_original]
    for id in [1, 4, 2, 3] {
      expect enter(case.ann, "MATH101", 4, college: "İzmir").status() == 409
      expect case.ann.delete("/courses/{id}").status() == 204
    }

    expect enter(case.ann, "MATH101", 4, college: "İzmir").status() == 201
  })
}
