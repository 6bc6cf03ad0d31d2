// Generated days, played again with a directory of tenants.
import /src/cells { Name }
import /src/report
import /src/samples { listed, reconcile_with }
import ./generator { Day, finding_for, log_of, manifest, play, tracking }
import ./matching_model { Model, verdict_of }

// Ann and Bo have just swapped units, and share two others.
const tower = """
  Ann,1A,2027-01-04,
  Bo,2B,2027-01-04,
  Ann,2B,,2027-01-03
  Bo,1A,,2027-01-03
  Ann,Studio,,
  Bo,Studio,,
  Ann,Loft,,
  Bo,Loft,,
  Cy,Loft,,
  """

table unit_of(name: Str) -> Str {
  "Ann" => "1A"
  "Bo"  => "2B"
  else  => ""
}

test "writing a unit for its tenant, on any rows, changes only how the report names them" (
  day: Day,
  uses_unit: [Bool; 7],
) {
  var parcels = listed(manifest(day)), log = log_of(day)
  for at, edit parcel in parcels {
    if uses_unit[at % 7] {
      parcel.tenant.name = Name(unit_of(parcel.tenant.name.written))
    }
  }

  for at, edit scan in log {
    if uses_unit[at % 7] { scan.tenant.name = Name(unit_of(scan.tenant.name.written)) }
  }

  text = report.render(reconcile_with(tower, parcels, log, 2h), true)
  expect text.replace("1A (Ann)", "Ann").replace("2B (Bo)", "Bo") == report.render(play(day), true)
}

test "a parcel for a unit that every scan's tenant shares is treated as one with no name" (
  day: Day,
) {
  var parcels = listed(manifest(day))
  for edit parcel in parcels {
    if parcel.tenant.is_blank() { parcel.tenant.name = Name("Studio") }
  }

  text = report.render(reconcile_with(tower, parcels, log_of(day), 2h), true)
  expect text.replace(" for Studio (Ann or Bo)", "") == report.render(play(day), true)
}

test "in matching by number, a scan for an undecided name is one with no name" (day: Day) {
  var parcels = listed(manifest(day)), log = log_of(day)
  for edit parcel in parcels {
    if parcel.tenant.is_blank() { parcel.tenant.name = Name("Studio") }
  }

  for edit scan in log {
    if scan.tenant.is_blank() { scan.tenant.name = Name("Loft") }
  }

  (result, model) = (reconcile_with(tower, parcels, log, 2h), Model(day))
  for id, item in day {
    if item.is_unlisted { continue }
    expect verdict_of(finding_for(result, day, id).outcome)
      == model.verdict(item, tracking(day, id))
  }
}
