// A benefits registry's queue of household changes. This file has the frame around its screens.
import icons { Icon }
import messages
import ./views/queue { Queue }

table Say   | text: Literal? {
  app       | `Household Change Requests`
  not_found | `There’s nothing at this address.`
  to_queue  | `Go to the queue`
}

Say is translated

view Layout(children: view()) {
  <div class="shell">
    <header>
      <a class="brand" href="/"><Icon name={icons.house}/>{say(:app)}</a>
    </header>
    children()
  </div>
}

view Home() at "/" in Layout {
  <main class="split"><Queue/></main>
}

view NotFound() at else in Layout {
  <main class="flow">
    <div class="empty"><h1>{say(:not_found)}</h1><a href="/">{say(:to_queue)}</a></div>
  </main>
}
