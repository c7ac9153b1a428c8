// Loads the files that staff have chosen. Either all of them go in, or nothing changes.
import time { Date }
import ../rules/bands { Band, Bands }
import ../rules/impact { Impact }
import ../rules/namesakes
import ../rules/office { Office }
import ../rules/person { PersonId }
import ../rules/schedule { Revision }
import ./families
import ./requests { Fate }
import ./sheet { Mistake, Problem, Rejected, Sheet }

pub data Upload { name: Text, text: Text }

// This is also the order that they're loaded in.
pub type Content = families | bands | requests

// What became of one file. `content` is none if it couldn't be told what the file holds.
pub data Report {
  name: Text,
  content: Content? = none,
  rows: Int = 0,
  fates: List<Fate> = [],
  namesakes: List<(PersonId, PersonId)> = [],
  revisions: List<Revision> = [],
  problems: List<Problem> = [],
}

// `office` is what the office would become, and is none if any file has a problem.
// `new_households` are known only from the requests, so they may be slips of the pen.
// `impact` is who would gain or lose, if bands are loaded over the families that are there now.
pub data Outcome {
  reports: List<Report>,
  office: Office?,
  new_households: List<Text>,
  impact: Impact?,
}

pub fn Outcome.has_families(self) -> Bool { @reports.any(report => report.content == :families) }

pub fn content_of(upload: Upload) -> Content? {
  columns = (sheet.read(upload.text) catch _ { return none }).columns
  if columns.has(:kind) { return :requests }
  if columns.has(:up_to) { return :bands }
  if columns.has(:person) and columns.has(:born) { :families } else { none }
}

// A file of families starts the office afresh from `opened`, and keeps only its sets of bands.
pub fn all(
  uploads: [Upload],
  current: Office,
  opened: Date,
  today: Date,
  refiles_returned: Bool = false,
) -> Outcome {
  var office = copy current, reports = List<Report>(), known = copy current.households
  for upload in uploads.sorted_by(upload => Int(content_of(upload) else Content.families)) {
    var report = Report { name: upload.name, content: content_of(upload) }
    load(
      upload,
      edit report,
      edit office,
      opened,
      today,
      refiles_returned,
      reports,
    ) catch rejected {
      report.problems = rejected.problems
    }

    if report.content == :families { known = office.households }
    reports.push(report)
  }

  is_clean = reports.all(report => report.problems.is_empty())
  new_households = office.households.filter((id, _) => not known.has(id)).values()
  contents = reports.filter_map(report => report.content)
  affected = if is_clean and contents.has(:bands) and not contents.has(:families) {
    some(impact.of(current.registry, current.bands, office.bands))
  } else {
    none
  }

  Outcome {
    reports,
    office: if is_clean { office } else { none },
    new_households,
    impact: affected,
  }
}

fn load(
  upload: Upload,
  edit report: Report,
  edit office: Office,
  opened: Date,
  today: Date,
  refiles_returned: Bool,
  earlier: [Report],
) {
  file = sheet.read(upload.text)
  content = report.content else fail sheet.whole_file(:unknown_file)
  if file.rows.is_empty() { fail sheet.whole_file(:no_rows) }
  if content != :requests and earlier.any(other => other.content == content) {
    fail sheet.whole_file(:second_file)
  }

  report.rows = file.rows.size
  match content {
    :families => {
      loaded = families.read(file, opened)
      report.namesakes = namesakes.within(loaded.registry.history.start)
      office = Office(loaded.names, loaded.registry, office.bands)
    }
    :bands => for set in read_bands(file) { report.revisions.push(put(edit office, set, today)) }
    :requests => report.fates = requests.file_all(file, edit office, refiles_returned)
  }
}

fn put(edit office: Office, set: Bands, today: Date) -> Revision {
  revision = office.bands.revision_for(set)
  office.revise_bands(revision, today) catch _ {
    panic("a set can always take the place of the one that has its start")
  }

  revision
}

// Rows with one date form a set, and those with none form the first. The oldest comes first.
pub fn read_bands(file: Sheet) -> List<Bands> {
  var lists = Map<Date?, List<Band>>()
  file.each_row(row => {
    // A blank could be a forgotten yes, which would take the transfer from a whole band.
    _ = row.needed(:eligible)
    from = if row.text(:from).is_empty() { none } else { some(row.date(:from)) }
    lists.get_or_insert(from, []).push(Band {
      name: row.needed(:band),
      up_to: row.income(:up_to),
      is_eligible: row.is_ticked(:eligible),
    })
  })

  var sets = List<Bands>(), problems = List<Problem>()
  for from, list in lists {
    sets.push(Bands.of(list, from: from)) catch bad {
      mistake: Mistake = if from is some(start) { :bad_set(start, bad) } else { :bad_bands(bad) }
      problems.push(Problem { line: none, mistake })
    }
  }

  if not problems.is_empty() { fail Rejected { problems } }
  sets.sort_with((one, other) => one.starts_before(other))
  sets
}
