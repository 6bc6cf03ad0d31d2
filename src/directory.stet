// The mailroom's directory, which says what tenants a name stands for on each day.
import time { Date }
import ./addressees { Addressee, Tenants }
import ./cells { Name }
import ./sheet { Sheet }

// `other_name` may be blank. The dates are the first and last days that it applies.
pub data Row { tenant: Name, other_name: Name, from: Date?, until: Date? }

pub fn parse(text: Str) -> List<Row> {
  var sheet = Sheet(text, ["tenant"], ["name", "from", "until"]), rows = List<Row>()
  while sheet.next() {
    (tenant, other_name) = (sheet.required_name("tenant"), Name(sheet.text("name")))
    (from, until) = (sheet.date("from"), sheet.date("until"))
    if other_name.is_blank() and (from else until) is not none {
      fail sheet.invalid("a date is given, but name is blank")
    }

    if from is some(first) and until is some(last) and first > last {
      fail sheet.invalid("from is after until")
    }

    rows.push(Row { tenant, other_name, from, until })
  }

  rows
}

fn Row.gives(self, key: Str, day: Date) -> Bool {
  @tenant.key == key or (@other_name.key == key and (@from else day) <= day <= (@until else day))
}

pub type Directory {
  pub readonly is_given: Bool,  // True even if its files have no rows.
  rows: List<Row>,
  first_rows: Map<Text, Int>,      // By each tenant's key.
  mentions: Map<Text, List<Int>>,  // The rows that have each key, in either column.
}

pub fn Directory.new(files: [List<Row>] = []) -> Directory {
  rows = files.flatten()
  var first_rows = Map<Text, Int>(), mentions = Map<Text, List<Int>>()
  for at, row in rows {
    if not first_rows.has(row.tenant.key) { first_rows[row.tenant.key] = at }
    mentions.get_or_insert(row.tenant.key, []).push(at)
    if not row.other_name.is_blank() { mentions.get_or_insert(row.other_name.key, []).push(at) }
  }

  Directory { is_given: not files.is_empty(), rows, first_rows, mentions }
}

fn Directory.tenants_of(self, key: Str, day: Date) -> Frozen<Tenants>? {
  giving = (try @mentions.get(key)).filter(at => @rows[at].gives(key, day))
  var tenants = giving.map(at => @first_rows[@rows[at].tenant.key])
  tenants.sort()
  tenants.dedup()
  if tenants.is_empty() { none } else { Frozen.of(Tenants(tenants)) }
}

// The name of one of an addressee's tenants, as it's first written.
pub fn Directory.tenant(self, first_row: Int) -> read Name { @rows[first_row].tenant }

// Works out each name once for each day, since one name may be in most of the directory's rows.
pub type Lookup {
  pub readonly directory: read Directory,
  answers: Map<(Text, Date), Frozen<Tenants>?> = Map(),
}

pub fn Lookup.new(directory: Directory) -> Lookup { Lookup { directory } }

pub fn Lookup.addressee(edit self, name: Name, day: Date) -> Addressee {
  if not @directory.mentions.has(name.key) { return Addressee { name } }

  key: (Text, Date) = (name.key, day)
  if not @answers.has(key) { @answers[key] = @directory.tenants_of(name.key, day) }
  Addressee { name, tenants: @answers[key] }
}
