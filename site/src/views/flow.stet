// Who lives where before and after a bundle, with a line that follows each person across.
import icons { Icon }
import messages
import time { Date }
import ../rules/review { Review }
import ../rules/seating { Seat, Thread }
import ../rules/standing { Standing }
import ./words

table Say                     | text: Literal? {
  before(household: Text)     | `{household}, before`
  after(household: Text)      | `{household}, after`
  responsible                 | `Responsible`
  enters                      | `New`
  exits                       | `Leaves`
  sum(total: Text, size: Int) | `{total} ÷ {size}`
}

Say is translated

const row_rem = 2

pub view Flow(review: Review) {
  plan = seating.of(review)

  <div class="flow-chart" style.height="{plan.rows * row_rem}rem">
    <svg viewBox="0 0 100 {plan.rows}" preserveAspectRatio="none" aria-hidden="true">
      for thread in plan.threads.values().sorted_by(it => it.is_moving) { <Line thread={thread}/> }
    </svg>
    for at, block in plan.blocks key block.household {
      name = words.household(block.household)
      <div
        class="pair"
        style.top="{block.top * row_rem}rem"
        style.height="{(block.seat_rows() + 2) * row_rem}rem"
      >
        <Home title={say(:before(name))} standing={review.effects[at].before}>
          for seat in block.before {
            <Member seat={seat} thread={plan.threads[seat.id]} day={review.day}/>
          }
        </Home>
        <Home title={say(:after(name))} standing={review.effects[at].after}>
          for seat in block.after {
            <Member seat={seat} thread={plan.threads[seat.id]} day={review.day} is_after={true}/>
          }
        </Home>
      </div>
    }
  </div>
}

// The line of someone who enters or leaves the registry stops short, in the gap.
view Line(thread: Thread) {
  match (thread.from_row, thread.to_row) {
    (some(from), some(to)) => <path
      class.moving={thread.is_moving}
      d="M0 {middle(from)} C50 {middle(from)} 50 {middle(to)} 100 {middle(to)}"
    />
    (some(from), none) => <path class="moving loose" d="M0 {middle(from)} H30"/>
    (none, some(to)) => <path class="moving loose" d="M100 {middle(to)} H70"/>
    (none, none) => {}
  }
}

fn middle(row: Int) -> F64 { F64(row) + 0.5 }

view Home(title: Str, standing: Standing?, children: view()) {
  <div class="home" class.vacant={standing is none}>
    <h4>{title}</h4>
    <ul>children()</ul>
    <footer>
      if standing is some(it) {
        <span>"{say(:sum(words.money(it.total), it.size))} = "</span>
        <b>{words.money(it.per_person)}</b>
      } else {
        {words.band(none)}
      }
    </footer>
  </div>
}

view Member(seat: Seat, thread: Thread, day: Date, is_after: Bool = false) {
  <li class.moving={thread.is_moving}>
    <span class="name">{seat.person.name}</span>
    <small class="age">{words.age(seat.person, day)}</small>
    if seat.is_responsible {
      <span class="key" role="img" aria-label={say(:responsible)} data-tip={say(:responsible)}>
        <Icon name={icons.key_round}/>
      </span>
    }
    if thread.from_row is none { <span class="badge primary">{say(:enters)}</span> }
    if thread.to_row is none { <span class="badge">{say(:exits)}</span> }
    <span class="income" class.changed={is_after and thread.has_new_income}>
      if seat.person.income > 0 or thread.has_new_income { {words.money(seat.person.income)} }
    </span>
  </li>
}
