// A search of the whole catalog on one grid, which may be only partly done.
import ./catalog { Asteroid }
import ./finding { Finding }
import ./grid { Grid }

// The findings are those of the first asteroids, in order. The rest are waiting.
pub type Survey {
  pub readonly grid: Grid,
  pub readonly asteroids: List<Asteroid>,
  pub readonly findings: List<Finding>,
}
  claim @asteroids.all_distinct(it => it.id)
  claim @findings.size <= @asteroids.size
  claim every place, finding in @findings {
    finding.grid == @grid and finding.asteroid == @asteroids[place]
  }

pub fn Survey.new(grid: Grid, take asteroids: List<Asteroid>) -> Survey {
  proved require asteroids.all_distinct(it => it.id)
  claim result.grid == grid
    and identical(result.asteroids, asteroids)
    and result.findings.is_empty()

  Survey { grid, asteroids, findings: [] }
}

// A survey of the same asteroids on another grid. It begins with the ids in `first`, in that order.
pub fn Survey.started_over(self, grid: Grid, first: [Int]) -> Survey {
  claim result.grid == grid and result.findings.is_empty()
  claim is_permutation(result.asteroids, @asteroids)

  Survey(grid, @asteroids.sorted_by(it => first.find(it.id) else first.size))
}

pub fn Survey.waiting(self) -> [Asteroid] { @asteroids[@findings.size..] }

// Takes the finding for the next asteroid, and ignores any other. So work that was begun for other
// dates, or that was done twice, can't be counted.
pub fn Survey.record(edit self, finding: Finding) {
  spec is_due = finding.grid == old @grid and old @waiting().first() == finding.asteroid
  claim @grid == old @grid and identical(@asteroids, old @asteroids)
  claim identical(@findings, if is_due { old @findings + [finding] } else { old @findings })

  if finding.grid == @grid and @waiting().first() == finding.asteroid { @findings.push(finding) }
}
