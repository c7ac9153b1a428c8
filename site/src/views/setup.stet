// Where staff bring in their own bands, families and requests.
import json
import messages
import ../desk
import ./band_form { BandForm }
import ./layout { Layout }

table Say    | text: Literal? {
  title      | `Setup`
  summary    | `Everything stays in this browser. Use made-up families, and not real ones.`
  bands      | `Income bands`
  bands_hint | `A band includes its own limit. The bands apply to every month, past ones too.`
}

Say is translated

pub view Setup() at "/setup" in Layout {
  <title>{say(:title)}</title>
  <main class="flow setup">
    <header><hgroup><h1>{say(:title)}</h1><p>{say(:summary)}</p></hgroup></header>
    <section>
      <hgroup><h2>{say(:bands)}</h2><p>{say(:bands_hint)}</p></hgroup>
      // The form starts over when the bands are changed from elsewhere, as by Undo.
      <BandForm key={json.encode(desk.office.bands)} saved={desk.office.bands}/>
    </section>
  </main>
}
