part of chronology

// The rows are in date order, and those of each ordinance are together.
spec fn is_grouped(rows: [Entry]) -> Bool {
  every j in 0..rows.size {
    every i in 0..j {
      rows[i].date <= rows[j].date and every k in i..j {
        if is_same_ordinance(rows[i], rows[j]) { is_same_ordinance(rows[k], rows[j]) }
      }
    }
  }
}

proof fn sorted_rows_are_grouped(rows: [Entry]) {
  require every j in 0..rows.size {
    every i in 0..j { not (order_of(rows[j]) < order_of(rows[i])) }
  }

  claim is_grouped(rows)
}

proof fn runs_are_ordinances(rows: [Entry]) {
  require is_grouped(rows)
  decreases rows.size

  spec runs = rows.chunks_by(ordinance_of)
  claim every run in runs { is_one_ordinance(run) and rows.has(run[0]) }
  claim every j in 0..runs.size {
    every i in 0..j {
      runs[i][0].date <= runs[j][0].date and not is_same_ordinance(runs[i][0], runs[j][0])
    }
  }

  if rows.size > 0 {
    end = runs[0].size
    rest = rows[end..]
    prove identical(runs, [rows[..end]] + rest.chunks_by(ordinance_of))
    prove every i in 0..end { is_same_ordinance(rows[i], rows[0]) } by {
      prove rows.map(ordinance_of)[i] == rows.map(ordinance_of)[0]
    }

    prove end == rows.size or not is_same_ordinance(rows[0], rows[end])
    prove every j in end..rows.size { not is_same_ordinance(rows[0], rows[j]) }
    runs_are_ordinances(rest)
  }
}
