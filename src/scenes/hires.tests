// Starting and ending an onboarding, and a hire's path and special days.
import server/scenarios
import ../main { with_server }
import ../model_inputs { date_of }
import ../office { hiring, Office, open_office, task_ids }
import ../samples { hospital }

with scenarios

test "a hire is shown to themselves, their manager and personnel, until they're removed" {
  with_server(() => {
    Office { pat, ann, max, tess, hire } = open_office()
    for who in [pat, ann, max] {
      expect who.get(hire).text_at("site") == "leeds"
      expect who.get("/hires").text_at("hires.0.name") == "ann"
    }

    expect tess.get(hire).status() == 404
    expect tess.get("/hires").int_at("hires.size") == 0
    expect max.delete(hire).status() == 403
    expect pat.delete(hire).status() == 204
    expect ann.get(hire).status() == 404
  })
}

test "a hire needs a manager, some minutes, a real time zone and a sensible start" {
  with_server(() => {
    Office { pat, ann, max, tess, .. } = open_office()
    expect pat.post("/hires", hiring(ann, max)).status() == 409

    good = hiring(tess, max)
    for (field, bad) in [
      ("id", good.replace(tess.id, "nobody")),
      ("manager", good.replace(max.id, "nobody")),
      ("manager", hiring(tess, tess)),
      ("week", good.replace(":120", ":0")),
      ("start", good.replace("2027-03-01", "9999-12-31")),
      ("time_zone", good.replace(`"job"`, `"time_zone":"Mars/Olympus","job"`)),
    ] {
      refused = pat.post("/hires", bad)
      expect refused.status() == 400 and refused.text_at("field") == field
    }

    expect pat.post("/hires", good).status() == 201
  })
}

test "a path says why each task is on it, and when it's due" {
  with_server(() => {
    at = open_office(hospital())
    expect task_ids(at.max.get("{at.hire}/path"), "steps").sorted()
      == ["handbook", "laptop", "leeds-tour", "records", "safety", "welcome"]
    expect at.step("safety", "audience") == `[{"job":"nurse"},{"site":"leeds"}]`
    expect at.step("safety", "needed_for") == `["leeds-tour","records"]`
    expect at.step("laptop", "audience") == "[]"
      and at.step("laptop", "needed_for") == `["records"]`
    expect at.step("records", "due") == `"2027-03-05"`
    expect at.tess.get("{at.hire}/path").status() == 404
  })
}

test "special days are set and cleared by those who can see the hire" {
  with_server(() => {
    at = open_office()
    expect at.set_day(at.tess, "2027-03-02", 0).status() == 404
    expect at.set_day(at.max, "2027-03-02", 0).status() == 204
    expect at.set_day(at.ann, "2027-03-03", 45).status() == 204
    expect at.max.delete("{at.hire}/days/2027-03-02").status() == 204
    expect at.ann.get(at.hire).json_at("special_days") == `{"2027-03-03":45}`
  })
}

test "a hire has at most 1,000 special days, which can still be changed" {
  set_time_limit(120s)
  with_server(() => {
    at = open_office()
    for ahead in 0..1_000 {
      expect at.set_day(at.ann, "{date_of(ahead)}", 0).status() == 204
    }

    one_more = at.set_day(at.ann, "{date_of(1_000)}", 0)
    expect one_more.text_at("error") == "too_many_days"
    expect at.set_day(at.ann, "{date_of(0)}", 30).status() == 204
  })
}
