// The top of the page, where a village is chosen.
import icons { Icon }
import locale
import widgets/menus
import ./edition { Edition, every_tale }
import ./generator { Scale }
import ./visits { visit_daily, visit_random }
import ./wins

pub view Masthead(current: Edition?) {
  var today = locale.local_date(Clock.now())

  live has_won_today = @today is some(date) and wins.has_won_village(Edition.daily(date))

  // One long sleep until midnight would miss a closed laptop, or a change of clock or time zone.
  task follow_date {
    loop {
      await sleep(30s)
      @today = locale.local_date(Clock.now())
    }
  }

  <header>
    <h1>"By the Time " <em>"It Arrives"</em></h1>
    <nav aria-label="Tales">
      for i, tale in every_tale() key i {
        is_won = wins.has_won_village(tale)
        <a
          href={tale.link()}
          class.won={is_won}
          aria-label={wins.spoken_name(tale.title(), is_won)}
          aria-current={if tale == current { "page" }}
          data-tip={tale.title()}
        >
          "{i + 1}"
        </a>
      }
    </nav>
    <div class="extras">
      <button
        class="ghost daily"
        class.won={@has_won_today}
        aria-label={wins.spoken_name("Daily", @has_won_today)}
        on.click={visit_daily()}
      >
        <Icon name={icons.calendar}/>"Daily"
      </button>
      <menus.Menu class="ghost">
        view label() { <Icon name={icons.dices}/>"Random" }
        for scale in Scale.all {
          <menus.MenuItem on.click={visit_random(scale)}>
            "A {scale.name} of {scale.houses} gossips"
          </menus.MenuItem>
        }
      </menus.Menu>
    </div>
  </header>
}
