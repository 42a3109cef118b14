// A list of day numbers that can quickly add up the days that have passed since each.

pub type Marks { days: List<Int>, running_totals: List<Int> }
  claim @days.is_sorted() and @running_totals.size == @days.size + 1
  claim every count in 0..=@days.size { @running_totals[count] == @days[..count].sum() }

pub spec fn Marks.elapsed(self, day: Int) -> Int { @days.sum(mark => max(day - mark, 0)) }

pub fn Marks.new(unsorted: [Int]) -> Marks {
  claim every day: Int {
    result.elapsed(day) == unsorted.sum(mark => max(day - mark, 0))
  }

  days = unsorted.sorted()
  var running_totals: List<Int> = [0]
  for at, day in days { running_totals.push(running_totals[at] + day) }
  Marks { days, running_totals }
}

pub fn Marks.days_until(self, day: Int) -> Int {
  claim result == @elapsed(day)

  passed = @days.partition_point(mark => mark < day)
  proof all_have_passed(@days[..passed], day)
  passed * day - @running_totals[passed]
}

proof fn all_have_passed(days: [Int], day: Int) {
  require every mark in days { mark < day }
  claim days.sum(mark => max(day - mark, 0)) == days.size * day - days.sum()

  if days.size > 0 { all_have_passed(days[..days.size - 1], day) }
}
