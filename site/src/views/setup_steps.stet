// Loading files and restoring the sample. Each puts a new office in place of the latest, which may
// have a save from another tab that this one hasn't shown yet. So each is refused unless it would
// still do what the clerk saw, and then it says so and returns false.
import time { Date }
import widgets/toasts
import ../desk
import ../files/load { Upload }
import ../rules/impact { Impact }
import ../rules/office { Office }
import ../sample/sample
import ./words

data Stale {}

// Families erase the office, so nothing in it may have changed. Other files only have to still
// load, and to change eligibility just as `listed`.
pub fn load_files(
  files: List<Upload>,
  opened: Date,
  refiles_returned: Bool,
  listed: Impact?,
) -> Bool {
  (seen, today) = (copy desk.office, desk.today())
  replace_office(latest => {
    fresh = load.all(files, latest, opened, today, refiles_returned: refiles_returned)
    is_as_seen = if fresh.has_families() { latest == seen } else { fresh.impact == listed }
    if is_as_seen { fresh.office } else { none }
  })
}

pub fn restore_sample() -> Bool {
  (seen, town) = (copy desk.office, sample.office(desk.file_style()))
  replace_office(latest => if latest == seen { town } else { none })
}

// `next` gives the office that should follow the latest, or none if the step is stale.
fn replace_office(next: pure fn(Office) -> Office?) -> Bool {
  desk.change(office => { office = next(office) else fail Stale {} }) catch _ {
    toasts.show(words.stale(), kind: :error)
    return false
  }

  true
}
