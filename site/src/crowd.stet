// A picture of the screening pool as dots, in the order that people are approached. It only
// illustrates the quote, and no price depends on it.
import random
import ./screening
import ./study { Segment, Study }

const max_dots = 800

// A dot has the segment that its people join, or none if they're turned away.
pub data Crowd { people_per_dot: Int, dots: List<Segment?> }

// A segment has `count` dots, among the first `reach` of the crowd.
type Search { segment: Segment, count: Int, reach: Int } where 0 <= count <= reach

pub fn of(study: Study) -> Crowd {
  claim never panics

  // The dots stand for the whole pool, with none to spare.
  claim 1 <= result.dots.size <= max_dots
  claim (result.dots.size - 1) * result.people_per_dot
    < screening.pool_for_the_possible(study)
    <= result.dots.size * result.people_per_dot

  pool = screening.pool_for_the_possible(study)
  people_per_dot = pool.ceil_div(max_dots)
  var dots: List<Segment?> = List.filled(pool.ceil_div(people_per_dot), none)

  // The shortest searches have the least room, so they choose their places first.
  ordered = searches(study, people_per_dot).sorted_by(it => it.reach)

  // Shares are rounded up, so the dots may run out. Each search gets its last one before they can.
  for search in ordered {
    if search.count > 0 { place(edit dots, search.segment, search.reach - 1) }
  }

  for search in ordered { scatter(edit dots, search) }

  Crowd { people_per_dot, dots }
}

fn searches(study: Study, people_per_dot: Int) -> List<Search> {
  require people_per_dot > 0
  claim every search in result {
    search.reach <= screening.pool_for_the_possible(study).ceil_div(people_per_dot)
  }

  var found = study.groups.filter_map(group => {
    people = try screening.people_to_fill(group)
    some(Search {
      segment: :group(group.id),
      count: group.target.ceil_div(people_per_dot),
      reach: people.ceil_div(people_per_dot),
    })
  })

  found.push(Search {
    segment: :general,
    count: max(0, study.unreserved()).ceil_div(people_per_dot),
    reach: study.responses.ceil_div(people_per_dot),
  })

  found
}

// Puts a dot somewhere in each equal stretch of the search but the last. The seed is fixed, so that
// a study always has the same picture.
fn scatter(edit dots: List<Segment?>, search: Search) {
  require search.reach <= dots.size <= max_dots
  claim dots.size == old dots.size

  var generator = random.new(if search.segment is :group(id) { u64(id) + 1 } else { 0 })
  for i in 0..search.count - 1 {
    wanted = (i * search.reach + generator.below(search.reach)) / search.count
    place(edit dots, search.segment, wanted)
  }
}

// Takes the nearest free dot at or before the one that's wanted, or else after it.
fn place(edit dots: [Segment?], segment: Segment, wanted: Int) {
  require 0 <= wanted < dots.size

  earlier = dots[..wanted + 1].find_last_where(dot => dot is none)
  free = earlier else (dots.find_where(dot => dot is none) else return)
  dots[free] = segment
}
