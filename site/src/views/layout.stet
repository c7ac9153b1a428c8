// The frame around every screen.
import icons { Icon }
import messages
import router
import widgets/toasts
import widgets/tooltips
import ../desk
import ./filing { Filing }

table Say        | text: Literal? {
  app            | `Household Change Requests`
  queue          | `Queue`
  undo           | `Undo`
  redo           | `Redo`
  households     | `Households`
  months         | `Months`
  setup          | `Setup`
  decisions      | `Decisions`
  unsaved        | `This browser couldn’t save your latest work, which will be lost if you close or reload the page. You can still download the households and the months.`
  overtaken      | `Another tab has saved, so this tab’s unsaved work can’t be kept, and nor can anything more that you do here. Reload the page to go on from what was saved. Until then, you can still download the households and the months.`
  other_language | `Português`
}

Say is translated

pub view Layout(children: view()) {
  live leaving = router.hold_before_leaving(desk.is_unsaved, say(:unsaved))

  // The browser asks before the page is closed. Going to another screen loses nothing.
  task allow_links {
    run while @leaving.is_held

    @leaving.go_on()
  }

  <div class="shell">
    <header>
      <a class="brand" href="/"><Icon name={icons.house}/><span>{say(:app)}</span></a>
      <nav>
        <a href="/" aria-current={current("")}><Icon name={icons.inbox}/>{say(:queue)}</a>
        <a href="/households" aria-current={current("households")}>
          <Icon name={icons.users}/>{say(:households)}
        </a>
        <a href="/months" aria-current={current("months")}>
          <Icon name={icons.calendar_range}/>{say(:months)}
        </a>
        <a href="/decisions" aria-current={current("decisions")}>
          <Icon name={icons.stamp}/>{say(:decisions)}
        </a>
        <a href="/setup" aria-current={current("setup")}>
          <Icon name={icons.sliders_horizontal}/>{say(:setup)}
        </a>
      </nav>
      <div class="row">
        <a
          class="button ghost language"
          href={if desk.is_portuguese() { "?lang=en" } else { "?lang=pt-BR" }}
          aria-label={say(:other_language)}
        >
          <Icon name={icons.languages}/><span class="wide-only">{say(:other_language)}</span>
        </a>
        <button
          class="ghost icon"
          aria-label={say(:undo)}
          data-tip={say(:undo)}
          disabled={not desk.can_undo}
          on.click={desk.undo()}
        >
          <Icon name={icons.undo_2}/>
        </button>
        <button
          class="ghost icon"
          aria-label={say(:redo)}
          data-tip={say(:redo)}
          disabled={not desk.can_redo}
          on.click={desk.redo()}
        >
          <Icon name={icons.redo_2}/>
        </button>
      </div>
    </header>
    if desk.is_unsaved {
      <p class="alert danger unsaved" role="alert">
        {say(if desk.is_overtaken { :overtaken } else { :unsaved })}
      </p>
    }
    children()
    <Filing/>
    <toasts.ToastList/>
    <tooltips.Tooltips/>
  </div>
}

fn current(screen: Str) -> Literal? {
  if (router.segments().first() else "") == screen { "page" } else { none }
}
