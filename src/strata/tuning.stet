// Decides when the limits are renewed, and how far they run ahead of the dates.
//
// All of this is safe to tune. It sees only counts and years, and limits.stet is right whatever it
// decides, so it can change how long an answer takes but never the answer. The scripts in test/
// time it, and limits.tests has an example of each decision.
import ./dates { Year, max_year }

// Why the limits are thought to be too tight. Renewing them waits for this much searching for each
// limit and date, so that it costs less than that did.
pub table Symptom | work_before_renewing: Int {
  looser_bound    | 32  // A search found a bound that's looser than its limit, or none.
  crossed_limit   | 2  // An accepted change didn't fit the limits, and more such changes are likely.
}

// Limits don't run ahead until dates have set this many for each limit and date.
const work_before_running_ahead = 16

// Running ahead carries a second year, so it's only done where that may save this many.
const fewest_steps_ahead = 16

// The work is counted from when the limits were last renewed.
pub type Tuning {
  search_work: Int = 0,  // What searches for bounds have cost.
  date_work: Int = 0,    // How many times a new date has set a limit.
}

// How many limits and dates there are. It takes about their sum to renew the limits.
pub data Counts { limits: Size, dates: Size }

pub fn Tuning.new() -> Tuning { Tuning {} }

pub fn Tuning.count_search(edit self, work: Int) { @search_work += work }

// A date's reach is how many limits it set.
pub fn Tuning.count_date(edit self, reach: Int) { @date_work += reach }

pub fn Tuning.should_renew(self, symptom: Symptom, counts: Counts) -> Bool {
  @search_work > symptom.work_before_renewing * (counts.limits + counts.dates)
}

// Guesses where a run of ever tighter dates will be some steps later, so that those steps needn't
// be carried. Its last step moved a limit from `previous` to `latest`. The guess goes further the
// more the run has cost, and the more limits that step reached, so n such dates are carried about
// sqrt(n) times. There's none until dates have become costly.
pub fn Tuning.year_ahead(self, previous: Year, latest: Year, reach: Int, counts: Counts) -> Year? {
  is_costly = @date_work > work_before_running_ahead * (counts.limits + counts.dates)
  if not is_costly or reach == 0 { return none }
  passes = @date_work / counts.limits
  steps = fewest_steps_ahead * (passes * reach / counts.limits)
  (latest + steps * (latest - previous)).clamp(-max_year, max_year)
}
