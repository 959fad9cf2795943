// The addresses that name an office or a week.
import browser
import router
import ./rules/sitting { Contest, OfficeNumber }
import ./rules/week { WeekNumber }

table address_of(contest: Contest) -> Href {
  :game(number) => "/?office={number}"
  :week(number) => "/?week={number}"
}

pub fn link_to(contest: Contest) -> Text { "{window.origin}{address_of(contest)}" }

pub fn put_in_address(contest: Contest) { router.replace(address_of(contest)) }

pub fn clear_address() { router.replace("/") }

// What the page's address names. A bad number is ignored, and a week beats an office.
pub fn linked_contest() -> Contest? {
  if linked_week() is some(number) { :week(number) } else { :game(try linked_office()) }
}

fn linked_week() -> WeekNumber? { WeekNumber.of(try router.query("week")?.to_int()) }

fn linked_office() -> OfficeNumber? { OfficeNumber.of(try router.query("office")?.to_int()) }
