import ./sheet { InvalidRow }

fn directory_of(files: [Str]) -> Directory {
  Directory(files.map(rows => parse("tenant,name,from,until\n{rows}")))
}

fn spellings(directory: Directory, addressee: Addressee) -> List<Text> {
  tenants = addressee.tenants else return []
  tenants.value.map(at => directory.tenant(at).written)
}

fn stands_for(files: [Str], name: Str, day: Str = "2027-01-04") -> List<Text> {
  directory = directory_of(files)
  var lookup = Lookup(directory)
  spellings(directory, lookup.addressee(Name(name), Date.parse(day) else panic("it's a date")))
}

test "only the tenant's column is needed" {
  expect parse("Floor,Tenant\n3,Ann Lee\n").map(row => row.tenant.written) == ["Ann Lee"]
  expect parse("name\n12B") fails InvalidRow { line: 1, problem: "there is no column named tenant" }
}

test "a bad row is refused with its line" {
  (row, problem) = each(
    (",12B,,", "tenant is blank"),
    ("?,12B,,", "tenant is blank"),
    ("Ann,12B,2027-02-30,", "from must be a date, such as 2027-01-04"),
    ("Ann,12B,2027-1-4,", "from must be a date, such as 2027-01-04"),
    ("Ann,12B,,2027-01-04 09:00", "until must be a date, such as 2027-01-04"),
    ("Ann,12B,2027-01-05,2027-01-04", "from is after until"),
    ("Ann,,2027-01-04,", "a date is given, but name is blank"),
    ("Ann,--,,2027-01-04", "a date is given, but name is blank"),
  )
  expect directory_of(["Bo,,,\n{row}"]) fails InvalidRow { line: 3, problem }
}

test "another name applies from its first day to its last, and a tenant's own name always does" {
  (day, applies) = each(("03", false), ("04", true), ("05", true), ("06", false))
  file = "Ann,12B,2027-01-04,2027-01-05"
  expect stands_for([file], "#12-b", "2027-01-{day}").size == Int(applies)
  expect stands_for([file], "ANN", "2027-01-{day}") == ["Ann"]
}

test "names don't chain" {
  files = ["Halden LLP,Fay Wong,,", "Fay Wong,3F,,"]
  expect stands_for(files, "3F") == ["Fay Wong"]
  expect stands_for(files, "Fay Wong") == ["Halden LLP", "Fay Wong"]
}

test "a shared name has each tenant once, in the order and spelling of their first rows" {
  expect stands_for(["Cy,,,\nBo,14C,,", "CY,14C,,\nbo,14c,,"], "14C") == ["Cy", "Bo"]
}

type Word = ann | bo | cy | unit
type Day = Int where 1 <= it <= 4
data Alias { name: Word, from: Day?, until: Day? } where (from else 1) <= (until else 4)
data Line { tenant: Word, is_upper: Bool, alias: Alias? }

fn Line.spelling(self) -> Text {
  if @is_upper { @tenant.name.upper_ascii() } else { @tenant.name }
}

fn Line.text(self) -> Text {
  alias = @alias else return "{@spelling()},,,\n"
  dates = [alias.from, alias.until].map(day => day.map(one => "2027-01-0{one}") else "")
  "{@spelling()},{alias.name.name},{dates.join(",")}\n"
}

test "a name stands for every tenant that has it that day, whatever was looked up before" (
  files: List<List<Line>>,
  asked: List<(Word, Day)>,
) {
  texts = files.map(file => file.map(line => line.text()).join(""))
  (directory, lines) = (directory_of(texts.map(text => text[..])), files.flatten())
  var lookup = Lookup(directory)
  for (word, day) in asked {
    var expected = List<Text>()
    for at, first in lines {
      if lines[..at].any(line => line.tenant == first.tenant) { continue }
      has_it = first.tenant == word or lines.any(line => {
        alias = line.alias else return false
        line.tenant == first.tenant
          and alias.name == word
          and (alias.from else 1) <= day <= (alias.until else 4)
      })

      if has_it { expected.push(first.spelling()) }
    }

    found = lookup.addressee(Name(word.name), Date { year: 2027, month: 1, day })
    expect spellings(directory, found) == expected
  }
}
