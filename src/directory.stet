// The mailroom's directory, which says what tenants a name stands for on each day.
part proofs/directory

import time { Date }
import ./addressees { Addressee, Tenants, are_different_tenants, are_same_tenant }
import ./cells { Name }
import ./sheet { Sheet }

// `other_name` may be blank. The dates are the first and last days that it applies.
pub data Row { tenant: Name, other_name: Name, from: Date?, until: Date? }

pub fn parse(text: Str) -> List<Row> {
  var sheet = Sheet(text, ["tenant"], ["name", "from", "until"]), rows = List<Row>()
  while sheet.next() {
    (tenant, other_name) = (sheet.required_name("tenant"), Name(sheet.text("name")))
    (from, until) = (sheet.date("from"), sheet.date("until"))
    if other_name.is_blank() and (from else until) is not none {
      fail sheet.invalid("a date is given, but name is blank")
    }

    if from is some(first) and until is some(last) and first > last {
      fail sheet.invalid("from is after until")
    }

    rows.push(Row { tenant, other_name, from, until })
  }

  rows
}

fn Row.gives(self, key: Str, day: Date) -> Bool {
  if @tenant.key == key { return true }
  not @other_name.is_blank()
    and @other_name.key == key
    and (@from else day) <= day <= (@until else day)
}

pub type Directory {
  pub readonly is_given: Bool,  // True even if its files have no rows.
  rows: List<Row>,
  first_rows: Map<Text, Int>,      // By each tenant's key.
  mentions: Map<Text, List<Int>>,  // The rows that have each key, in either column.
}
  claim every row in @rows { @first_rows.has(row.tenant.key) }
  claim every key, at in @first_rows { is_first_row(@rows, at) and @rows[at].tenant.key == key }
  claim every _, found in @mentions {
    every at in found { 0 <= at < @rows.size }
  }

  claim every at, row in @rows { is_mentioned(row, at, @mentions) }

spec fn is_first_row(rows: [Row], at: Int) -> Bool {
  0 <= at < rows.size and every before in 0..at { rows[before].tenant.key != rows[at].tenant.key }
}

spec fn is_mentioned(row: Row, at: Int, mentions: Map<Text, List<Int>>) -> Bool {
  mentions.get(row.tenant.key) is some(own)
    and own.has(at)
    and (row.other_name.key == ""
      or (mentions.get(row.other_name.key) is some(other) and other.has(at)))
}

// One of the tenant's rows gives it this name on this day. Both are given by their keys.
spec fn Directory.has_name(self, tenant: Str, name: Str, day: Date) -> Bool {
  any row in @rows { row.tenant.key == tenant and row.has_name(name, day) }
}

spec fn Row.has_name(self, name: Str, day: Date) -> Bool {
  @tenant.key == name
    or (name != ""
      and @other_name.key == name
      and not (@from is some(first) and day < first)
      and not (@until is some(last) and day > last))
}

// These are the first rows of just the tenants that have the name on that day.
spec fn Directory.lists(self, tenants: Frozen<Tenants>?, name: Str, day: Date) -> Bool {
  found = tenants else return every row in @rows { not row.has_name(name, day) }
  (every at in found {
    is_first_row(@rows, at) and @has_name(@rows[at].tenant.key, name, day)
  })
    and every row in @rows {
      if row.has_name(name, day) {
        any at in found { @rows[at].tenant.key == row.tenant.key }
      }
    }
}

pub spec fn Directory.has_looked_up(self, addressee: Addressee, day: Date) -> Bool {
  @lists(addressee.tenants, addressee.name.key, day)
}

pub fn Directory.new(files: [List<Row>] = []) -> Directory {
  claim result.rows == files.flatten()

  rows = files.flatten()
  var first_rows = Map<Text, Int>(), mentions = Map<Text, List<Int>>()
  for at, row in rows {
    invariant every done in 0..at { is_mentioned(rows[done], done, mentions) }

    if not first_rows.has(row.tenant.key) { first_rows[row.tenant.key] = at }
    mentions.get_or_insert(row.tenant.key, []).push(at)
    if not row.other_name.is_blank() { mentions.get_or_insert(row.other_name.key, []).push(at) }
  }

  Directory { is_given: not files.is_empty(), rows, first_rows, mentions }
}

fn Directory.tenants_of(self, key: Str, day: Date) -> Frozen<Tenants>? {
  claim @lists(result, key, day)

  giving = (try @mentions.get(key)).filter(at => @rows[at].gives(key, day))
  var tenants = giving.map(at => @first_rows[@rows[at].tenant.key])
  prove every at, row in @rows {
    if row.has_name(key, day) { giving.has(at) and tenants.has(@first_rows[row.tenant.key]) }
  }

  tenants.sort()
  tenants.dedup()
  if tenants.is_empty() { none } else { Frozen.of(Tenants(tenants)) }
}

// The name of one of an addressee's tenants, as it's first written.
pub fn Directory.tenant(self, first_row: Int) -> read Name { @rows[first_row].tenant }

// Works out each name once for each day, since one name may be in most of the directory's rows.
pub type Lookup {
  pub readonly directory: read Directory,
  answers: Map<(Text, Date), Frozen<Tenants>?> = Map(),
}
  claim every (name, day), tenants in @answers { @directory.lists(tenants, name, day) }

pub fn Lookup.new(directory: Directory) -> Lookup { Lookup { directory } }

pub fn Lookup.addressee(edit self, name: Name, day: Date) -> Addressee {
  claim result.name == name and @directory.has_looked_up(result, day)
  claim identical(@directory, old @directory)

  if not @directory.mentions.has(name.key) { return Addressee { name } }

  key: (Text, Date) = (name.key, day)
  if not @answers.has(key) { @answers[key] = @directory.tenants_of(name.key, day) }
  Addressee { name, tenants: @answers[key] }
}
