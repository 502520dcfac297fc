// What was reported about one patch of ground, and what that makes of it in each year.

pub type Year = Int where 1000 <= it <= 9999

// In any year, a patch is in exactly one category. The changes, which come first, happened in that
// year, and the others carry on from earlier years.
pub table Category | title: Str        | is_change: Bool {
  first_clearing   | "First clearing"  | true
  repeat_clearing  | "Repeat clearing" | true
  regrowth         | "Regrowth"        | true
  still_cleared    | "Still cleared"   | false
  still_regrowing  | "Still regrowing" | false
  never_cleared    | "Never cleared"   | false
}

// The years of the clearing and regrowth outlines that cover a patch, in any order.
pub data History { cleared: List<Year> = [], regrown: List<Year> = [] }

fn History.last_clearing_before(self, year: Year) -> Year? {
  claim if result is some(last) { last < year and @cleared.has(last) }
  claim every earlier in @cleared {
    if earlier < year { result is some(last) and earlier <= last }
  }

  @cleared.filter(earlier => earlier < year).max()
}

// How ground lies between one year's reports and the next's.
pub type Condition = never_cleared | regrowing | cleared

// How the ground lay after the reports of earlier years. This year's don't count.
pub fn History.condition_before(self, year: Year) -> Condition {
  last_clearing = @last_clearing_before(year) else return :never_cleared
  if @regrown.any(regrown => last_clearing < regrown < year) { :regrowing } else { :cleared }
}

// Regrowth only counts in a year after a clearing, and with no clearing reported beside it.
pub fn History.category(self, year: Year) -> Category {
  is_cleared = @cleared.has(year)
  match @condition_before(year) {
    :never_cleared => if is_cleared { :first_clearing } else { :never_cleared }
    :regrowing => if is_cleared { :repeat_clearing } else { :still_regrowing }
    :cleared => if @regrown.has(year) and not is_cleared { :regrowth } else { :still_cleared }
  }
}

pub spec fn History.sets_regrowth_aside(self, year: Year) -> Bool {
  @regrown.has(year) and (@cleared.has(year) or @category(year) == :never_cleared)
}

// A repeat only says how the ground lay already, and no report of the other kind disputes it.
spec fn History.is_repeat(self, year: Year, reported: Condition) -> Bool {
  @condition_before(year) == reported and not (@cleared.has(year) and @regrown.has(year))
}

spec fn History.is_short_for(self, full: History) -> Bool {
  every year: Year {
    @cleared.has(year) == (full.cleared.has(year) and not full.is_repeat(year, :cleared))
      and @regrown.has(year) == (full.regrown.has(year) and not full.is_repeat(year, :regrowing))
  }
}

// Leaves out the reports that change no figure and no warning. It's called for every trapezoid, so
// it compares each report with the one before, which is quicker than asking how the ground lay.
pub fn History.without_repeats(self) -> History {
  require @cleared.is_sorted(), @regrown.is_sorted()
  claim every year: Year {
    result.condition_before(year) == @condition_before(year)
      and result.category(year) == @category(year)
      and result.sets_regrowth_aside(year) == @sets_regrowth_aside(year)
  } by {
    repeats_change_nothing(result, self, year)
  }

  claim every year: Year {
    if result.cleared.has(year) or result.regrown.has(year) {
      @category(year).is_change or @sets_regrowth_aside(year)
    }
  }

  var kept = History {}
  for at, year in @cleared {
    invariant kept.regrown.is_empty()
    invariant every other: Year {
      kept.cleared.has(other) == (@cleared[..at].has(other) and not @is_repeat(other, :cleared))
    }

    // Keeps the first clearing, and any with regrowth reported since the one before. Either that
    // regrowth made it a repeat clearing, or it's from this same year and has to be set aside.
    if at == 0 or @regrown.any(regrown => @cleared[at - 1] < regrown <= year) {
      kept.cleared.push(year)
    }
  }

  for at, year in @regrown {
    invariant every other: Year {
      kept.regrown.has(other) == (@regrown[..at].has(other) and not @is_repeat(other, :regrowing))
    }

    // Keeps the first regrowth, any that's set aside since nothing has been cleared yet, and any
    // with a clearing reported in or after the year of the one before. Then either the ground lay
    // cleared, so that this regrowth counts, or it's cleared this year too, so that it's set aside.
    if at == 0
        or @cleared.all(cleared => cleared > year)
        or @cleared.any(cleared => @regrown[at - 1] <= cleared <= year) {
      kept.regrown.push(year)
    }
  }

  kept
}

proof fn repeats_change_nothing(short: History, full: History, year: Year) {
  require short.is_short_for(full)
  claim short.condition_before(year) == full.condition_before(year)
  claim short.category(year) == full.category(year)
  claim short.sets_regrowth_aside(year) == full.sets_regrowth_aside(year)
  decreases year

  if year > 1000 {
    repeats_change_nothing(short, full, year - 1)

    // Last year's category is the same in both, so both begin this year alike.
    condition_follows_category(short, year - 1, year)
    condition_follows_category(full, year - 1, year)
  }
}

// Lists the clearings and regrowths that count, from the earliest.
pub fn History.changes(self) -> List<(Year, Category)> {
  claim every at in 1..result.size { result[at - 1].0 < result[at].0 }
  claim every (year, category) in result { category == @category(year) }

  // This doesn't use `is_change`, so that a slip in that column breaks it.
  claim every year: Year {
    result.has((year, @category(year)))
      == (@category(year) is :first_clearing | :repeat_clearing | :regrowth)
  }

  var years = (@cleared + @regrown).sorted()
  years.dedup()

  // Saying that the years rise saves the prover a long search.
  prove every later, year in years {
    every earlier in 0..later { years[earlier] < year }
  }

  prove every year: Year {
    if @category(year).is_change { years.has(year) }
  } by {
    categories_agree_with_reports(self, year)
  }

  years.map(year => (year, @category(year))).filter(((_, category)) => category.is_change)
}

// Only which years have a report matters, and not how many reports there are, or their order.
pub proof fn repeated_reports_change_nothing(a: History, b: History, year: Year) {
  require every reported: Year { a.cleared.has(reported) == b.cleared.has(reported) }
  require every reported: Year { a.regrown.has(reported) == b.regrown.has(reported) }
  claim a.category(year) == b.category(year)
}

pub proof fn first_clearing_is_the_earliest_report(history: History, year: Year) {
  claim (history.category(year) == :first_clearing) == (history.cleared.min() == year)
}

pub proof fn cleared_again_only_after_regrowth(history: History, earlier: Year, later: Year) {
  require earlier < later, history.cleared.has(earlier)
  claim if history.category(later) is :first_clearing | :repeat_clearing {
    any regrown in history.regrown { earlier < regrown < later }
  }
}

pub proof fn clearing_after_regrowth_is_counted(history: History, regrown: Year, later: Year) {
  require regrown < later, history.cleared.has(later), history.regrown.has(regrown)
  require any cleared in history.cleared { cleared < regrown }
  require every cleared in history.cleared { cleared < regrown or cleared >= later }
  claim history.category(later) == :repeat_clearing
}

// Regrowth is counted just when it's reported, undisputed, on ground that lay cleared.
pub proof fn regrowth_ends_a_clearing(history: History, previous: Year, year: Year) {
  require previous + 1 == year
  claim (history.category(year) == :regrowth)
    == (history.category(previous) is :first_clearing | :repeat_clearing | :still_cleared
      and history.regrown.has(year)
      and not history.cleared.has(year))
}

// Ground never starts or stops regrowing without a report, however many years go by.
pub proof fn regrowth_lasts_until_a_clearing(history: History, previous: Year, year: Year) {
  require previous + 1 == year
  claim (history.category(year) == :still_regrowing)
    == (history.category(previous) is :regrowth | :still_regrowing
      and not history.cleared.has(year))
}

// No change is made up, and ground that's reported as cleared never passes for forest.
pub proof fn categories_agree_with_reports(history: History, year: Year) {
  claim match history.category(year) {
    :first_clearing | :repeat_clearing => history.cleared.has(year)
    :still_cleared => any cleared in history.cleared { cleared < year }
    :regrowth => history.regrown.has(year) and not history.cleared.has(year)
    :still_regrowing => not history.cleared.has(year)
    :never_cleared => every cleared in history.cleared { cleared > year }
  }
}

// Ground begins a year as the ledger left it the year before.
pub proof fn condition_follows_category(history: History, previous: Year, year: Year) {
  require previous + 1 == year
  claim history.condition_before(year) == match history.category(previous) {
    :never_cleared => Condition.never_cleared
    :regrowth | :still_regrowing => Condition.regrowing
    :first_clearing | :repeat_clearing | :still_cleared => Condition.cleared
  }
}

// So the clearing that opens a garden never hides what was there before it.
pub proof fn only_earlier_reports_decide_condition(a: History, b: History, year: Year) {
  require every earlier: Year {
    if earlier < year {
      a.cleared.has(earlier) == b.cleared.has(earlier)
        and a.regrown.has(earlier) == b.regrown.has(earlier)
    }
  }

  claim a.condition_before(year) == b.condition_before(year)
}
