// Shows that comparing two addressees compares what their names stand for in the directory's rows.
part of directory

// A name stands for every tenant that has it that day, or if there's none, for itself alone.
pub spec fn Directory.stands_for(self, name: Str, day: Date, whom: Str) -> Bool {
  @has_name(whom, name, day)
    or (whom == name and every row in @rows { not row.has_name(name, day) })
}

// The directory never merges two tenants, and a shared name is never the same as just one of them.
pub proof fn names_compare_by_their_tenants(
  directory: Directory,
  a: Addressee,
  a_day: Date,
  b: Addressee,
  b_day: Date,
) {
  require not a.is_blank(), directory.has_looked_up(a, a_day)
  require not b.is_blank(), directory.has_looked_up(b, b_day)
  claim are_same_tenant(a, b) == every whom: Text {
    directory.stands_for(a.name.key, a_day, whom) == directory.stands_for(b.name.key, b_day, whom)
  }

  claim are_different_tenants(a, b) == not any whom: Text {
    directory.stands_for(a.name.key, a_day, whom) and directory.stands_for(b.name.key, b_day, whom)
  }

  stands_for_its_tenants(directory, a, a_day)
  stands_for_its_tenants(directory, b, b_day)
  compares_with(directory, a, a_day, b, b_day)
  compares_with(directory, b, b_day, a, a_day)
}

proof fn stands_for_its_tenants(directory: Directory, addressee: Addressee, day: Date) {
  require directory.has_looked_up(addressee, day)
  claim if addressee.tenants is some(found) {
    every at in found {
      directory.stands_for(addressee.name.key, day, directory.rows[at].tenant.key)
    }
  } else {
    directory.stands_for(addressee.name.key, day, addressee.name.key)
  }
}

// Says which of the things that `a` stands for are also among those of `b`.
proof fn compares_with(directory: Directory, a: Addressee, a_day: Date, b: Addressee, b_day: Date) {
  require directory.has_looked_up(a, a_day), directory.has_looked_up(b, b_day)
  claim if a.tenants is some(found) {
    every at in found {
      directory.stands_for(b.name.key, b_day, directory.rows[at].tenant.key)
        == (b.tenants is some(theirs) and theirs.has(at))
    }
  } else {
    directory.stands_for(b.name.key, b_day, a.name.key)
      == (b.tenants is none and b.name.key == a.name.key)
  }
}
