// A search of the whole catalog on one set of terms, which may be only partly done.
import ./catalog { Asteroid }
import ./finding { Finding }
import ./terms { Terms }

// The findings are those of the first asteroids, in order. The rest are waiting.
pub type Survey {
  pub readonly terms: Terms,
  pub readonly asteroids: List<Asteroid>,
  pub readonly findings: List<Finding>,
}
  claim @asteroids.all_distinct(it => it.id)
  claim @findings.size <= @asteroids.size
  claim every place, finding in @findings {
    finding.terms == @terms and finding.asteroid == @asteroids[place]
  }

pub fn Survey.new(terms: Terms, take asteroids: List<Asteroid>) -> Survey {
  proved require asteroids.all_distinct(it => it.id)
  claim result.terms == terms
    and identical(result.asteroids, asteroids)
    and result.findings.is_empty()

  Survey { terms, asteroids, findings: [] }
}

// A survey of the same asteroids on other terms. It begins with the ids in `first`, in that order.
pub fn Survey.started_over(self, terms: Terms, first: [Int]) -> Survey {
  claim result.terms == terms and result.findings.is_empty()
  claim is_permutation(result.asteroids, @asteroids)

  Survey(terms, @asteroids.sorted_by(it => first.find(it.id) else first.size))
}

pub fn Survey.waiting(self) -> [Asteroid] { @asteroids[@findings.size..] }

// Takes the finding for the next asteroid, and ignores any other. So work that was begun for other
// terms, or that was done twice, can't be counted.
pub fn Survey.record(edit self, finding: Finding) {
  spec is_due = finding.terms == old @terms and old @waiting().first() == finding.asteroid
  claim @terms == old @terms and identical(@asteroids, old @asteroids)
  claim identical(@findings, if is_due { old @findings + [finding] } else { old @findings })

  if finding.terms == @terms and @waiting().first() == finding.asteroid { @findings.push(finding) }
}
