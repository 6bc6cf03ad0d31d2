// Whom a parcel or a scan is for, and how two of those compare.
import ./cells { Name }

// `tenants` is none if no tenant had the name that day, and then it stands for itself alone.
pub data Addressee { name: Name, tenants: Frozen<Tenants>? = none }

// Each tenant is the position of its first row in the directory.
pub type Tenants = List<Int> where it.size > 0 and every at in 1..it.size { it[at - 1] < it[at] }

// Two addressees that aren't blank have equal identities just when they're the same tenant.
pub type Identity = itself(key: Text) | tenants(Frozen<Tenants>)

pub const nobody = Addressee { name: Name { written: "", key: "" } }

pub fn Addressee.is_blank(self) -> Bool { @name.is_blank() }

pub fn Addressee.identity(self) -> Identity {
  if @tenants is some(tenants) { :tenants(tenants) } else { :itself(@name.key) }
}

// A blank name neither agrees nor conflicts with any other. Nor do two that have just some of their
// tenants in common, as a shared unit and one person who lives there do.
pub fn Addressee.agrees_with(self, other: Addressee) -> Bool {
  claim result == are_same_tenant(self, other)

  proof same_tenants_are_equal(self, other)
  if @is_blank() or other.is_blank() { return false }
  @tenants == other.tenants and (@tenants is not none or @name.key == other.name.key)
}

pub fn Addressee.conflicts_with(self, other: Addressee) -> Bool {
  claim result == are_different_tenants(self, other)

  if @is_blank() or other.is_blank() { return false }
  if @tenants is some(own) and other.tenants is some(theirs) { return not overlap(own, theirs) }
  not @agrees_with(other)
}

fn overlap(a: Tenants, b: Tenants) -> Bool {
  (fewer, more) = if a.size <= b.size { (a[..], b[..]) } else { (b[..], a[..]) }
  fewer.any(tenant => more.get(more.partition_point(other => other < tenant)) == tenant)
}

// They stand for exactly the same tenants.
pub spec fn are_same_tenant(a: Addressee, b: Addressee) -> Bool {
  a.name.key != "" and b.name.key != "" and match (a.tenants, b.tenants) {
    (some(x), some(y)) => (every one in x { y.has(one) }) and every one in y { x.has(one) }
    (none, none) => a.name.key == b.name.key
    else => false
  }
}

// They have no tenant in common.
pub spec fn are_different_tenants(a: Addressee, b: Addressee) -> Bool {
  a.name.key != "" and b.name.key != "" and match (a.tenants, b.tenants) {
    (some(x), some(y)) => every one in x { not y.has(one) }
    (none, none) => a.name.key != b.name.key
    else => true
  }
}

pub proof fn identities_tell_tenants_apart(a: Addressee, b: Addressee) {
  require not a.is_blank(), not b.is_blank()
  claim (a.identity() == b.identity()) == are_same_tenant(a, b)

  same_tenants_are_equal(a, b)
}

proof fn same_tenants_are_equal(a: Addressee, b: Addressee) {
  claim if are_same_tenant(a, b) { a.tenants == b.tenants }

  if are_same_tenant(a, b) and a.tenants is some(x) and b.tenants is some(y) {
    same_members_sorted(x.value, y.value, (one, next) => one < next)
  }
}
