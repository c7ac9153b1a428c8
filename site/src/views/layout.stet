// The frame around every screen.
import icons { Icon }
import messages
import router
import widgets/tooltips

table Say | text: Literal? {
  app     | `Household Change Requests`
  queue   | `Queue`
}

Say is translated

pub view Layout(children: view()) {
  <div class="shell">
    <header>
      <a class="brand" href="/"><Icon name={icons.house}/><span>{say(:app)}</span></a>
      <nav>
        <a href="/" aria-current={current("")}><Icon name={icons.inbox}/>{say(:queue)}</a>
      </nav>
      <div class="row"></div>
    </header>
    children()
    <tooltips.Tooltips/>
  </div>
}

fn current(screen: Str) -> Literal? {
  if (router.segments().first() else "") == screen { "page" } else { none }
}
