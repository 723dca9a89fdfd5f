import keys
import tasks
import unicode
import server/scenarios
import ./scenes { auditor, certify, on, with_server, withdraw }

with scenarios
with Keys, keys.KeyChecks = scenes.test_keys()

test "a certificate counts once, and can be recorded again only after it's withdrawn" {
  with_server(() => {
    (gin, spinner) = (scenes.add_site("Gin", "gin"), scenes.add_site("Spinner", "spinner"))
    id = certify("TC-1", gin, 1000, on("02-01")).int_at("id")
    expect certify("TC-1", gin, 1000, on("02-01")).status() == 409
    expect certify("tc-1", spinner, 500, on("02-02")).status() == 409

    expect withdraw(id).text_at("withdrawal_reason") == "Forged"
    expect withdraw(id).status() == 409 and withdraw(99).status() == 404
    expect certify("TC-1", gin, 100, on("02-01")).status() == 201
    expect auditor().get("/certificates").int_at("items.size") == 2
  })
}

test "a number with other spaces or punctuation doesn't count again, at any site" {
  with_server(() => {
    (gin, spinner) = (scenes.add_site("Gin", "gin"), scenes.add_site("Spinner", "spinner"))
    id = certify("TC 77", gin, 1000, on("02-01")).int_at("id")
    for number in ["TC77", "tc-77", "TC/7.7"] {
      for site in [gin, spinner] {
        reply = certify(number, site, 1000, on("02-01"))
        expect reply.status() == 409 and reply.text_at("code") == "already_recorded"
      }
    }

    expect scenes.column("balance_grams") == [1000, 0]
    expect certify("TC 077", gin, 1000, on("02-01")).status() == 201
    expect scenes.faulty_field(certify("--", gin, 1000, on("02-01"))) == "number"

    _ = withdraw(id)
    expect certify("tc-77", gin, 1000, on("02-01")).status() == 201
    expect auditor().get("/certificates").text_at("items.2.number") == "tc-77"
  })
}

const saved_gin: Sql = "insert into site (name, kind) values ('Gin', 'gin')"

const clashing: Sql = """
  insert into certificate (number, site_id, grams, available_at, recorded_by)
  values ('TC 77', 1, 1000, now(), 1), ('TC77', 1, 1000, now(), 1)
  """

test "saved certificates that now clash both count, and hold their number until both are withdrawn" {
  first = each(1, 2)
  scenes.with_saved_books([saved_gin, clashing], () => {
    expect scenes.column("balance_grams") == [2000]
    for id in [first, 3 - first] {
      expect certify("TC-77", 1, 1000, on("02-01")).status() == 409
      expect withdraw(id).status() == 200
    }

    expect certify("TC-77", 1, 1000, on("02-01")).status() == 201
  })
}

const not_in_ascii: Sql = """
  insert into certificate (number, site_id, grams, available_at, recorded_by)
  values ('TC' || chr(8209) || '77', 1, 1000, now(), 1), ('ÄB-5', 1, 1000, now(), 1)
  """

test "a saved number that isn't in ASCII is compared by all of its letters and digits" {
  scenes.with_saved_books([saved_gin, not_in_ascii], () => {
    expect certify("TC77", 1, 1000, on("02-01")).status() == 409
    expect certify("B-5", 1, 1000, on("02-01")).status() == 201
  })
}

test "a number that's pasted with a character that can't be seen doesn't count again" {
  with_server(() => {
    gin = scenes.add_site("Gin", "gin")
    for number in ["TC-1", "TC-1\u{a0}", "\u{feff}TC-1", "TC\u{200b}-1", "TC\u{2011}1"] {
      _ = certify(number, gin, 1000, on("02-01"))
    }

    expect scenes.column("balance_grams") == [1000]
  })
}

fn is_accepted(number: Str) -> Bool {
  body = json.object().put("number", number).put("site_id", 1).put("grams", 1)
  json.try_decode<NewCertificate>(body.put("available_at", on("02-01")).finish()) is not none
}

// What a reader sees of a number, apart from its case.
fn as_read(number: Str) -> Text {
  var seen = ""
  for c in unicode.nfkc(number).chars {
    if unicode.is_printable(c) and not unicode.is_default_ignorable(c) { seen.push_char(c) }
  }

  unicode.name_key(seen)
}

// Two spellings that look the same mustn't both count. ASCII's case never makes a number a new one.
test "numbers that look the same differ only in case, whichever character they end with" {
  var accepted = Map<Text, Text>()
  for code in 0..=0xffff {
    number = "TC-1{Char.of(u32(code)) else continue}"
    if not is_accepted(number) { continue }
    expect as_read(number) != as_read("TC-1")
    expect accepted.get_or_insert(as_read(number), number).lower_ascii() == number.lower_ascii()
  }

  expect ["CU-2027/000123", "ETKO 4471.2", "tc_1 (b)"].all(is_accepted)
}

test "a certificate that several auditors record or withdraw at once counts once" {
  with_server(() => {
    gin = scenes.add_site("Gin", "gin")
    added = simulate(
      only: [],
      () => tasks.map_index(3, _ => certify("TC-1", gin, 1000, on("02-01")).status()),
    )
    expect added.sorted() == [201, 409, 409] and scenes.column("balance_grams") == [1000]

    id = auditor().get("/certificates").int_at("items.0.id")
    withdrawn = simulate(only: [], () => tasks.map_index(3, _ => withdraw(id).status()))
    expect withdrawn.sorted() == [200, 409, 409] and scenes.column("balance_grams") == [0]
  })
}

test "spellings of one number that are recorded at once count once" {
  with_server(() => {
    gin = scenes.add_site("Gin", "gin")
    numbers = ["TC 77", "TC77", "tc-77"]
    added = simulate(
      only: [],
      () => tasks.map_index(3, i => certify(numbers[i], gin, 1000, on("02-01")).status()),
    )
    expect added.sorted() == [201, 409, 409] and scenes.column("balance_grams") == [1000]
  })
}

test "the database won't add a second spelling of a number that stands" {
  with_server(() => {
    scenes.run_sql(saved_gin)
    expect scenes.is_refused(clashing)
  })
}

test "a certificate needs a weight, a past time, and a site that isn't a buyer" {
  with_server(() => {
    (gin, brand) = (scenes.add_site("Gin", "gin"), scenes.add_site("Brand", "buyer"))
    expect certify("A", gin, 0, on("02-01")).text_at("field") == "grams"
    expect certify("A", gin, 100_000_000_001, on("02-01")).text_at("field") == "grams"
    expect certify("A", brand, 1, on("02-01")).text_at("field") == "site_id"
    expect certify("A", 99, 1, on("02-01")).text_at("field") == "site_id"

    future = `{"number":"A","site_id":1,"grams":1,"available_at":"2027-03-02T00:00:00Z"}`
    expect auditor().post("/certificates", future).text_at("field") == "available_at"
    ancient = future.replace("2027", "0000")
    expect auditor()
      .post("/certificates", ancient)
      .text_at("available_at")
      .starts_with("0000-03-02")
  })
}

test "a certificate is checked for its time, then for its site, and then for its number" {
  with_server(() => {
    (factory, buyer) = (scenes.add_site("Factory", "sewing"), scenes.add_site("Buyer", "buyer"))
    _ = certify("TC-2", factory, 500, on("01-01"))
    again = certify("tc 2", factory, 500, on("01-01"))
    expect again.status() == 409 and again.text_at("code") == "already_recorded"
    expect scenes.faulty_field(certify("tc 2", buyer, 500, on("01-01"))) == "site_id"

    future = json.object()
      .put("number", "tc 2")
      .put("site_id", buyer)
      .put("grams", 500)
      .put("available_at", "2999-01-01T00:00:00Z")
    expect scenes.faulty_field(auditor().post("/certificates", future.finish())) == "available_at"
  })
}

test "a site sees its own certificates, and can't add or withdraw any" {
  with_server(() => {
    (gin, mill) = (scenes.add_party("Gin", "gin"), scenes.add_party("Mill", "mill"))
    id = certify("TC-1", gin.id, 1000, on("02-01")).int_at("id")
    expect gin.client.get("/certificates").int_at("items.size") == 1
    expect mill.client.get("/certificates").int_at("items.size") == 0

    own = `{"number":"A","site_id":1,"grams":1,"available_at":"2026-02-01T00:00:00Z"}`
    expect gin.client.post("/certificates", own).status() == 403
    expect gin.client.post("/certificates/{id}/withdrawal", `{"reason":"No"}`).status() == 403
  })
}

test "the database won't change or delete a certificate, or undo its withdrawal" {
  with_server(() => {
    id = certify("TC-1", scenes.add_site("Gin", "gin"), 1000, on("02-01")).int_at("id")
    expect not scenes.is_refused("update certificate set grams = 1000")
    expect scenes.is_refused("update certificate set grams = 2000")
    expect scenes.is_refused("delete from certificate")

    _ = withdraw(id)
    expect scenes.is_refused(
      "update certificate set withdrawn_by = null, withdrawn_at = null, withdrawal_reason = null"
    )
  })
}

// ## Generated numbers

// With so few, the same number often comes up twice.
const cores: List<Text> = ["", "i", "7", "i7", "7i", "i07", "iz9"]

// What may come before, between and after a number's letters and digits.
const marks = " !\"#$%&'()*+,-./:;<=>?@[\\]^_`\{|}~"

data Spelling { core: u8, is_upper: Bool, gaps: [u8?; 4] }

fn Spelling.plain(self) -> Str { cores[@core % cores.size] }

fn Spelling.typed(self) -> Text {
  letters = if @is_upper { @plain().upper_ascii() } else { @plain().text() }
  var typed = ""
  for i, gap in @gaps {
    if gap is some(mark) { typed.push(marks[mark % marks.size]) }
    if letters.get(i) is some(letter) { typed.push(letter) }
  }

  typed.trim()
}

type Step = record(Spelling) | withdraw(which: u8)

test "a number is recorded just if none with its letters and digits stands" (steps: List<Step>) {
  set_time_limit(5m)
  with_server(() => {
    gin = scenes.add_site("Gin", "gin")
    var standing = Map<Text, Int>()
    for step in steps {
      match step {
        :record(spelling) => {
          reply = certify(spelling.typed(), gin, 1, on("02-01"))
          if spelling.plain().is_empty() {
            expect scenes.faulty_field(reply) == "number"
          } else if standing.has(spelling.plain()) {
            expect reply.status() == 409
          } else {
            expect reply.text_at("number") == spelling.typed()
            standing[spelling.plain()] = reply.int_at("id")
          }
        }
        :withdraw(which) => if standing.keys().get(which % 4) is some(plain) {
          expect withdraw(standing[plain]).status() == 200
          _ = standing.swap_remove(plain)
        }
      }
    }

    expect scenes.column("balance_grams") == [standing.size]
  })
}
