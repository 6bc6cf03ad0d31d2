// Gathers the repeated scans of each parcel, so that it counts once.
import ./barcodes { Sighting }
import ./cells { Code, Name }
import ./manifests { Number }
import ./scans { Scan }

// What a scan is taken to be a scan of.
pub type Subject =
  | listed(Number)
  | unlisted(Number)
  | doubtful(Code)
  | other_label(barcode: Code, tenant: Text)  // Many parcels carry the same product or ZIP label.
  | no_label(position: Int)

// All the scans of one subject, in the log's order.
pub data Trail { subject: Subject, sightings: List<Sighting> } where sightings.size > 0

pub fn Trail.position(self) -> Int { @sightings[0].position }
pub fn Trail.first_scan(self) -> read Scan { @sightings[0].scan }
pub fn Trail.last_scan(self) -> read Scan { @sightings[@sightings.size - 1].scan }

// The latest tenant that any of the scans names.
pub fn Trail.tenant(self) -> Name {
  @sightings.last_where(seen => not seen.scan.tenant.is_blank())?.scan.tenant else Name("")
}

// Returns the trails in order of their first scans.
pub fn gather(sightings: [Sighting]) -> Map<Subject, Trail> {
  subjects = subjects_of(sightings)
  var gathered = Map<Subject, Trail>()
  for at, seen in sightings {
    subject = subjects[at]
    if edit gathered.get(subject) is some(trail) {
      trail.sightings.push(seen)
    } else {
      gathered[subject] = Trail { subject, sightings: [seen] }
    }
  }

  gathered
}

fn subjects_of(sightings: [Sighting]) -> List<Subject> {
  // A scan that names no tenant repeats the one before it, or else the first that does name one.
  var tenants = Map<Code, Text>(), unlisted = Map<Code, Number>()
  for seen in reverse sightings {
    note_tenant(edit tenants, seen.scan)
    if seen.reading is :unlisted(number) { unlisted[number.code] = number }
  }

  var subjects = List<Subject>()
  for seen in sightings {
    note_tenant(edit tenants, seen.scan)
    barcode = seen.scan.barcode
    subjects.push(match seen.reading {
      :certain(number) | :likely(number) => :listed(number)
      :unlisted(number) => :unlisted(number)
      :doubtful(_) => :doubtful(barcode)
      :unknown if barcode.is_empty() => :no_label(seen.position)
      :unknown if unlisted.has(barcode) => :unlisted(unlisted[barcode])
      :unknown => :other_label(barcode, tenants.get(barcode) else "")
    })
  }

  subjects
}

fn note_tenant(edit tenants: Map<Code, Text>, scan: Scan) {
  if not scan.tenant.is_blank() { tenants[scan.barcode] = scan.tenant.key }
}
