// A benefits registry's queue of household changes. Each screen's file gives its own address.
import messages
import ./views/decisions
import ./views/households
import ./views/layout { Layout }
import ./views/months
import ./views/queue
import ./views/setup

table Say   | text: Literal? {
  not_found | `There’s nothing at this address.`
  to_queue  | `Go to the queue`
}

Say is translated

view NotFound() at else in Layout {
  <title>{say(:not_found)}</title>
  <main class="flow">
    <div class="empty"><h1>{say(:not_found)}</h1><a href="/">{say(:to_queue)}</a></div>
  </main>
}
