// The list of sections: the code's chapters and their sections, in code order. Its numbers are
// those after the last ordinance, even a pending one, but a section that only awaits its repeal
// can stay.
import csv
import ./sheet { Mistake }

pub data Section { number: Text, heading: Text }
pub data Chapter { name: Text, sections: List<Section> }

data Row { chapter: Text, section: Text, heading: Text = "" }
Row is csv.Csv

pub fn parse(text: Str) -> List<Chapter> {
  // No chapter is empty, or has a number twice.
  claim if succeeds {
    every chapter in result {
      chapter.sections.size > 0 and chapter.sections.all_distinct(section => section.number)
    }
  }

  var chapters = List<Chapter>(), names = Set<Text>(), lines_by_number = Map<Text, Int>()
  sheet.each_row<Row>(text, ["heading"], (row, line) => {
    invariant every chapter in chapters {
      every section in chapter.sections { lines_by_number.has(section.number) }
    }

    name = sheet.required(row.chapter, "chapter", line)
    number = sheet.required(row.section, "section", line)
    if sheet.column_name(name) == "chapter" and sheet.column_name(number) == "section" {
      fail Mistake { line, message: "this row repeats the header" }
    }

    if lines_by_number.get(number) is some(first) {
      fail Mistake { line, message: "section {number} is already on line {first}" }
    }

    lines_by_number[number] = line
    if chapters.last()?.name != name {
      // It may be another title's chapter of the same name, so the two can't just be merged.
      if not names.add(name) {
        fail Mistake { line, message: "chapter {name} starts again after another chapter" }
      }

      chapters.push(Chapter { name, sections: [] })
    }

    chapters[chapters.size - 1].sections.push(Section { number, heading: sheet.trim(row.heading) })
  })

  if chapters.is_empty() { fail Mistake { line: 1, message: "there are no sections" } }
  chapters
}
