// Takes the player to a village that no link on the page names, since it's chosen at the click.
import locale
import router
import ./edition { Edition, random_edition }
import ./generator { Scale }

pub fn visit_daily() {
  today = locale.local_date(Clock.now()) else panic("the browser doesn't know its own time zone")
  router.push(Edition.daily(today).link())
}

pub fn visit_random(scale: Scale) {
  router.push(random_edition(scale, Random.below(Int.max_value())).link())
}
