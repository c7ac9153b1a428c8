// Loads the files that staff have chosen. Either all of them go in, or nothing changes.
import time { Date }
import ../rules/bands { Band, Bands }
import ../rules/doubles
import ../rules/office { Office }
import ../rules/person { PersonId }
import ./families
import ./requests { Fate }
import ./sheet { Problem, Rejected, Sheet }

pub data Upload { name: Text, text: Text }

// This is also the order that they're loaded in.
pub type Content = families | bands | requests

// What became of one file. `content` is none if it couldn't be told what the file holds.
pub data Report {
  name: Text,
  content: Content? = none,
  rows: Int = 0,
  fates: List<Fate> = [],
  doubles: List<(PersonId, PersonId)> = [],
  problems: List<Problem> = [],
}

// `office` is what the office would become, and is none if any file has a problem.
// `new_households` are known only from the requests, so they may be slips of the pen.
pub data Outcome { reports: List<Report>, office: Office?, new_households: List<Text> }

pub fn content_of(upload: Upload) -> Content? {
  columns = (sheet.read(upload.text) catch _ { return none }).columns
  if columns.has(:kind) { return :requests }
  if columns.has(:up_to) { return :bands }
  if columns.has(:person) and columns.has(:born) { :families } else { none }
}

// A file of families starts the office afresh from `opened`, and keeps only its bands.
pub fn all(
  uploads: [Upload],
  current: Office,
  opened: Date,
  today: Date,
  refiles_returned: Bool = false,
) -> Outcome {
  var office = copy current, reports = List<Report>(), known = copy current.households
  for upload in uploads.sorted_by(upload => Int(content_of(upload) else Content.families)) {
    var report = Report { name: upload.name, content: content_of(upload) }
    load(
      upload,
      edit report,
      edit office,
      opened,
      today,
      refiles_returned,
      reports,
    ) catch rejected {
      report.problems = rejected.problems
    }

    if report.content == :families { known = office.households }
    reports.push(report)
  }

  is_clean = reports.all(report => report.problems.is_empty())
  new_households = office.households.filter((id, _) => not known.has(id)).values()
  Outcome { reports, office: if is_clean { office } else { none }, new_households }
}

fn load(
  upload: Upload,
  edit report: Report,
  edit office: Office,
  opened: Date,
  today: Date,
  refiles_returned: Bool,
  earlier: [Report],
) {
  file = sheet.read(upload.text)
  content = report.content else fail sheet.whole_file(:unknown_file)
  if file.rows.is_empty() { fail sheet.whole_file(:no_rows) }
  if content != :requests and earlier.any(other => other.content == content) {
    fail sheet.whole_file(:second_file)
  }

  report.rows = file.rows.size
  match content {
    :families => {
      loaded = families.read(file, opened)
      report.doubles = doubles.within(loaded.registry.history.start)
      office = Office(loaded.names, loaded.registry, office.bands)
    }
    :bands => put(edit office, read_bands(file), today)
    :requests => report.fates = requests.file_all(file, edit office, refiles_returned)
  }
}

fn put(edit office: Office, set: Bands, today: Date) {
  office.revise_bands(office.bands.revision_for(set), today) catch _ {
    panic("a set can always take the place of the one that has its start")
  }
}

pub fn read_bands(file: Sheet) -> Bands {
  var list = List<Band>()
  file.each_row(row => {
    // A blank could be a forgotten yes, which would take the transfer from a whole band.
    _ = row.needed(:eligible)
    list.push(Band {
      name: row.needed(:band),
      up_to: row.income(:up_to),
      is_eligible: row.is_ticked(:eligible),
    })
  })

  Bands.of(list) catch bad { fail sheet.whole_file(:bad_bands(bad)) }
}
