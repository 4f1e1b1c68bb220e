// How an estimate follows transfers, equivalents and refusals.
import json
import tasks
import server/scenarios
import ../samples
import ./cases { with_case }
import ./requests { enter, refuse, transfer }
import ./setup { admin }

with scenarios

test "a class on three transcripts is valued once, from where it was taught" {
  with_case("A>B B>U1 C>U2", [("A", 3), ("B", 4), ("C", 5)], case => {
    (a, b, c) = (1, 2, 3)
    expect transfer(case.ann, b, c).status() == 201 and transfer(case.ann, a, b).status() == 201

    reply = case.ann.get("/estimate")
    expect reply.json_at("credits") == "3.00" and reply.int_at("awards.size") == 1
    expect reply.text_at("awards.0.catalog") == "U1"
    expect reply.int_at("awards.0.classes.0.id") == a
    expect reply.json_at("awards.0.steps")
      == json.encode([samples.equivalent("A>B", 1), samples.equivalent("B>U1", 2)])
    expect reply.json_at("courses.2.transferred_from") == "[{b}]"
    expect reply.json_at("courses.2.originals") == "[{a}]"
    expect [0, 1, 2].map(at => reply.text_at("courses.{at}.outcome"))
      == ["awarded", "copy_of_original", "copy_of_original"]
  })
}

test "an estimate follows a pair, and a refusal stops it until that's lifted" {
  with_case("A>B B>A C+B>D D>U1", [("A", 3)], case => {
    expect case.ann.get("/estimate").json_at("credits") == "0.00"
    expect case.ann.get("/estimate").text_at("courses.0.needs_one_of.0.code") == "C"
    _ = enter(case.ann, "C")
    expect case.ann.get("/estimate").json_at("credits") == "4.00"

    id = refuse(case.prof, each("a", "B", "C", "D"), "U1").int_at("id")
    expect case.ann.get("/estimate").json_at("credits") == "0.00"
    expect case.ann.get("/estimate").text_at("declined.0.reason") == "refused"
    expect case.prof.delete("/refusals/{id}").status() == 204
    expect case.ann.get("/estimate").json_at("credits") == "4.00"
  })
}

test "a lecture and its lab that became one course are valued as a pair" {
  with_case("K+L>U1 M>U2", [("K", 3), ("L", 2), ("M", 4)], case => {
    for from_id in [1, 2] { expect transfer(case.ann, from_id, 3).status() == 201 }
    expect case.electives() == "KL awarded U1=4.00+1.00" and case.figures() == "4.00 1.00 5.00"
    expect case.outcomes() == [:awarded, :awarded, :copy_of_original]
    expect case.estimate().courses[2].originals == [1, 2]
  })
}

test "a class earns nothing if only its copy has an equivalent" {
  with_case("L>U1", [("K", 3), ("L", 4)], case => {
    id = transfer(case.ann, 1, 2).int_at("id")
    expect case.outcomes() == [:no_equivalent, :copy_of_original]
    expect case.figures() == "0.00 0.00 0.00"

    expect case.ann.delete("/transfers/{id}").status() == 204
    expect case.electives() == "L awarded U1=4.00+0.00" and case.figures() == "4.00 0.00 4.00"
  })
}

test "a refusal of a copy doesn't stop its original's own trail" {
  with_case("K>U1 L>U1", [("K", 3), ("L", 4)], case => {
    expect transfer(case.ann, 1, 2).status() == 201 and refuse(case.prof, "L", "U1").status() == 201
    expect case.electives() == "K awarded U1=3.00+0.00" and case.figures() == "3.00 0.00 3.00"

    expect refuse(case.prof, "K", "U1").status() == 201
    expect case.outcomes() == [:refused, :copy_of_original] and case.figures() == "0.00 0.00 0.00"
  })
}

// ## While something else happens

test "an estimate that races the removal of its catalog course has all of it or none" {
  with_case("A>U1", [("A", 3)], case => {
    _ = simulate(only: [], () => tasks.map_index(2, i => {
      if i == 0 {
        expect ["3.00", "0.00"].has(case.ann.get("/estimate").json_at("credits"))
      } else {
        expect case.office.delete("/equivalents/1").status() == 204
        expect case.office.delete("/catalog/U1").status() == 204
      }
    }))
  })
}

test "while the database is down, nobody is given an empty estimate or told that they're unknown" {
  with_case("A>U1", [("A", 3)], case => {
    scenarios.set_peer("sql", :down)
    expect case.ann.get("/estimate").status() == 503
    for _ in 0..5 { expect admin().get("/referrals").status() == 503 }

    scenarios.set_peer("sql", :ok)
    scenarios.wait(1m)
    expect case.ann.get("/estimate").json_at("credits") == "3.00"
  })
}
