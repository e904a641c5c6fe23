// The age of every section in the code, which the map, the report, a trace and the worklist show.
import time { Date }
import ./age { Years }
import ./code
import ./events { Amendment }
import ./outcome { Outcome }

// `age` is none if the section has had no enactment or substantive amendment by the as-of date.
pub data Section { number: Text, heading: Text, age: Age? }
pub data Age { years: Years, since: Amendment }
pub data Chapter { name: Text, sections: List<Section> }

pub fn measure(chapters: [code.Chapter], outcome: Outcome, as_of: Date) -> List<Chapter> {
  // Every section keeps its place, and gets the age that goes with its own number.
  claim result.size == chapters.size
  claim every i, chapter in chapters {
    result[i].sections.size == chapter.sections.size and every j, section in result[i].sections {
      section.number == chapter.sections[j].number
        and section.heading == chapter.sections[j].heading
        and section.age == age_of(section.number, outcome, as_of)
    }
  }

  claim every i, chapter in chapters { result[i].name == chapter.name }
  claim never panics

  chapters.map(chapter => Chapter {
    name: chapter.name,
    sections: chapter.sections.map(section => Section {
      number: section.number,
      heading: section.heading,
      age: age_of(section.number, outcome, as_of),
    }),
  })
}

fn age_of(number: Str, outcome: Outcome, as_of: Date) -> Age? {
  claim result?.since == outcome.last_amendment(number, as_of)
  claim if result is some(Age { years, since }) {
    age.has_reached_anniversary(since.date, years, as_of)
      and not age.has_reached_anniversary(since.date, years + 1, as_of)
  }

  since = try outcome.last_amendment(number, as_of)
  Age { years: age.whole_years(since.date, as_of), since }
}

pub fn find(chapters: [Chapter], number: Str) -> read Section? {
  for chapter in chapters {
    if chapter.sections.first_where(section => section.number == number) is some(section) {
      return section
    }
  }

  none
}

// Returns the `count` oldest of the sections that have an age, oldest first. Ties stay in code
// order.
pub fn oldest(sections: [Section], count: Int) -> List<Section> {
  require count >= 0

  claim result.size == min(count, sections.count(section => section.age is not none))
  claim every shown in result { shown.age is not none and sections.has(shown) }
  claim every section in sections {
    result.has(section) or every shown in result { not is_older(section, shown) }
  }

  // The list is oldest first, and no section is on it twice.
  claim result.sorted(is_older)
  claim if sections.all_distinct(section => section.number) {
    result.all_distinct(section => section.number)
  }

  // Sections of one date keep their order.
  claim every j in 0..result.size {
    every i in 0..j {
      is_older(result[i], result[j]) or appears_before(sections, result[i], result[j])
    }
  }

  var dated = sections.filter(section => section.age is not none)
  spec unsorted = dated
  dated.sort_by(section => section.age?.since.date else panic("the undated were left out"))

  // Neither the filter nor the sort repeats a number.
  prove if sections.all_distinct(section => section.number) {
    unsorted.all_distinct(section => section.number)
  }

  // The sort keeps ties in the order that the filter left them, which is code order.
  prove every j in 0..dated.size {
    every i in 0..j {
      is_older(dated[i], dated[j]) or appears_before(sections, dated[i], dated[j])
    }
  } by {
    prove is_older(dated[i], dated[j]) or appears_before(unsorted, dated[i], dated[j])
  }

  dated.truncate(count)
  dated
}

spec fn is_older(section: Section, other: Section) -> Bool {
  section.age is some(a) and other.age is some(b) and a.since.date < b.since.date
}
