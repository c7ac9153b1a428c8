// Where staff bring in their own bands, families and requests.
import icons { Icon }
import messages
import router
import widgets/dialog
import ../desk
import ../files/load { Content }
import ../sample/sample
import ./band_sets { BandSets }
import ./layout { Layout }
import ./loader { Loader }
import ./setup_steps

table Say          | text: Literal? {
  title            | `Setup`
  summary          | `Everything stays in this browser. Use made-up families, and not real ones.`
  bands            | `Income bands`
  bands_hint       | `A band includes its own limit. Each set is in force until the next starts, so add a set when a decree changes the limits.`
  files            | `Load your own files`
  files_hint       | `They’re checked before anything changes. Headings may be in English or Portuguese, with commas or semicolons.`
  examples         | `Example files`
  examples_hint    | `The sample town’s files show the columns. A request’s kind is birth, newcomer, move_out, move_in, income, responsible or exit. Bands may also have a column “from”, with their set’s start.`
  restore          | `Restore the sample`
  restore_question | `Restore the sample town?`
  restore_detail   | `It replaces the households, the bands, the queue and the decisions.`
}

Say is translated

action restore() {
  skip if running

  (question, detail) = (say(:restore_question), say(:restore_detail))
  if not await dialog.confirm(question, detail, accept: say(:restore), is_destructive: true) {
    return
  }

  if setup_steps.restore_sample() { router.push("/") }
}

pub view Setup() at "/setup" in Layout {
  <title>{say(:title)}</title>
  <main class="flow setup">
    <header><hgroup><h1>{say(:title)}</h1><p>{say(:summary)}</p></hgroup></header>
    <section>
      <hgroup><h2>{say(:files)}</h2><p>{say(:files_hint)}</p></hgroup>
      <Loader/>
    </section>
    <section>
      <hgroup><h2>{say(:examples)}</h2><p>{say(:examples_hint)}</p></hgroup>
      <div class="row">
        for content in Content.all {
          file = sample.file(content, desk.file_style())
          <button on.click={desk.download(file.name, "\u{feff}{file.text}")}>
            <Icon name={icons.download}/>{file.name}
          </button>
        }
        <button class="ghost" on.click={restore()}>
          <Icon name={icons.rotate_ccw}/>{say(:restore)}
        </button>
      </div>
    </section>
    <section>
      <hgroup><h2>{say(:bands)}</h2><p>{say(:bands_hint)}</p></hgroup>
      <BandSets/>
    </section>
    <dialog.ConfirmDialog/>
  </main>
}
