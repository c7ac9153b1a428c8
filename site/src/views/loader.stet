// Takes files that are chosen or dropped, shows what's in them, and loads them when asked to.
import icons { Icon }
import locale
import messages
import router
import time { Date }
import uploads
import widgets/toasts
import ../desk
import ../files/cells
import ../files/load { Report, Upload }
import ../rules/office { Repeat }
import ../rules/schedule { Revision }
import ./affected { Affected }
import ./mistakes
import ./setup_steps
import ./words

const most_problems = 8
const most_bytes = 5_000_000  // A browser won't save more than about this much for one site.

table Say                             | text: Literal? {
  drop                                | `Drop CSV files of families, requests or bands here.`
  choose                              | `Choose files`
  unreadable(name: Text)              | `{name} couldn’t be read, or is over 5 MB.`
  families(count: Int)                | `{count, plural, one {# person} other {# people}}, to replace the registry, the queue and the decisions`
  new_set(set: Text, count: Int)      | `{set}: {count, plural, one {# band} other {# bands}}, as a new set`
  changed_set(set: Text, count: Int)  | `{set}: {count, plural, one {# band} other {# bands}}, to replace the current ones`
  same_set(set: Text)                 | `{set}: the same as now`
  requests(count: Int)                | `{count, plural, one {# request} other {# requests}}, to add to the queue`
  repeats(count: Int)                 | `{count, plural, one {# was filed before, and is skipped} other {# were filed before, and are skipped}}`
  corrected(count: Int)               | `{count, plural, one {# was corrected, and is skipped} other {# were corrected, and are skipped}}`
  returned(count: Int)                | `{count, plural, one {# was returned, and is skipped} other {# were returned, and are skipped}}`
  refile                              | `File the returned requests again`
  namesake(first: Text, second: Text) | `{first} and {second} have the same name and birthday. If they’re one person, take one row out.`
  remove(name: Text)                  | `Remove {name}`
  line(line: Int, mistake: Text)      | `Line {line}: {mistake}`
  more(count: Int)                    | `And {count} more.`
  as_of                               | `The families are as they were on`
  new_households(names: Text)         | `The requests name new households: {names}.`
  load                                | `Load`
  loaded                              | `The files are loaded.`
}

Say is translated

pub view Loader() {
  var chosen = List<Upload>()
  var as_of: Date? = desk.office.registry.history.opened
  var refiles_returned = false
  var today = desk.today()

  live opened = @as_of else desk.office.registry.history.opened
  live outcome =
    load.all(@chosen, desk.office, @opened, @today, refiles_returned: @refiles_returned)
  live has_returned =
    @outcome.reports.any(report => report.fates.any(fate => fate is :refiled | :skipped(:returned)))

  // A file replaces an earlier one of the same name, which is how a mended one comes back.
  action add(file: File) {
    queue if running

    name = Files.name(file)
    bytes = if Files.size(file) <= most_bytes { await Files.read_bytes(file) } else { none }
    @refiles_returned = false  // The clerk hasn't seen what this file would bring back.
    @chosen.retain(upload => upload.name != name)
    match bytes {
      some(content) => @chosen.push(Upload { name, text: cells.decode(content) })
      none => toasts.show(say(:unreadable(name)), kind: :error)
    }
  }

  fn submit() {
    if not setup_steps.load_files(@chosen, @opened, @refiles_returned, @outcome.impact) { return }
    toasts.show(say(:loaded), kind: :success)
    router.push("/")
  }

  <form class="loader" on.submit={submit()}>
    <uploads.DropZone class="empty" on.files={for file in value { add(file) }}>
      <Icon name={icons.file_spreadsheet}/>
      <p>{say(:drop)}</p>
      <uploads.FileButton accept=".csv,.txt,text/csv" on.files={for file in value { add(file) }}>
        {say(:choose)}
      </uploads.FileButton>
    </uploads.DropZone>
    for report in @outcome.reports key report.name {
      <FileReport report={report} on.remove={@chosen.retain(upload => upload.name != report.name)}/>
    }
    if @has_returned {
      <label><input type="checkbox" checked={edit @refiles_returned}/>{say(:refile)}</label>
    }
    if @outcome.has_families() {
      <label>{say(:as_of)} <input type="date" required value={edit @as_of}/></label>
    }
    if not @outcome.new_households.is_empty() {
      <p class="alert">{say(:new_households(locale.list(@outcome.new_households)))}</p>
    }
    if @outcome.impact is some(listed) { <Affected impact={listed}/> }
    if not @chosen.is_empty() {
      <footer>
        <button class="primary" disabled={@outcome.office is none}>{say(:load)}</button>
      </footer>
    }
  </form>
}

view FileReport(report: Report, on.remove) {
  is_good = report.problems.is_empty()

  <div class="report">
    <span class={if is_good { "success" } else { "danger" }}>
      <Icon name={if is_good { icons.circle_check } else { icons.circle_x }}/>
    </span>
    <div>
      <strong>{report.name}</strong>
      if is_good {
        for at, line in contents(report) key at { <p>{line}</p> }
      }
      for repeat in Repeat.all {
        count = report.fates.count(fate => fate == :skipped(repeat))
        if count > 0 { <p>{skipped(repeat, count)}</p> }
      }
      for (one, other) in report.namesakes[..min(report.namesakes.size, most_problems)] key other {
        <p class="warning">{say(:namesake(Text(one), Text(other)))}</p>
      }
      if report.namesakes.size > most_problems {
        <p>{say(:more(report.namesakes.size - most_problems))}</p>
      }
      for at, problem in report.problems[..min(report.problems.size, most_problems)] key at {
        mistake = mistakes.explain(problem.mistake)
        <p class="danger">
          {if problem.line is some(line) { say(:line(line, mistake)) } else { mistake }}
        </p>
      }
      if report.problems.size > most_problems {
        <p>{say(:more(report.problems.size - most_problems))}</p>
      }
    </div>
    <button
      type="button"
      class="ghost icon"
      aria-label={say(:remove(report.name))}
      on.click={on.remove()}
    >
      <Icon name={icons.x}/>
    </button>
  </div>
}

fn contents(report: Report) -> List<Text> {
  content = report.content else return []
  match content {
    :families => [say(:families(report.rows))]
    :bands => report.revisions.map(revision => describe(revision))
    :requests => [say(:requests(report.fates.count(fate => fate is not :skipped(_))))]
  }
}

fn describe(revision: Revision) -> Text {
  set = revision.after else panic("a file removes no set")
  name = words.set_name(set.from)
  say(match revision.before {
    none => :new_set(name, set.list.size)
    some(was) if was == set => :same_set(name)
    some(_) => :changed_set(name, set.list.size)
  })
}

fn skipped(repeat: Repeat, count: Int) -> Text {
  say(match repeat {
    :filed => :repeats(count)
    :corrected => :corrected(count)
    :returned => :returned(count)
  })
}
