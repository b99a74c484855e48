// How a draft's explanations follow a renamed donor, and go when their warnings do.
import ./finding { Explanation, Explanations, Finding, Subject }
import ./report { DonorId }

pub fn keep_only(edit all: Explanations, subjects: [Subject]) {
  claim every about: Subject {
    all.get(about) == if subjects.has(about) { (old all).get(about) } else { none }
  }

  kept = Set.of(subjects.filter(about => all.has(about)))
  all.retain((about, _) => kept.has(about))
}

// What has to answer `about`, once `from` is renamed in that period.
pub spec fn once_renamed(
  given: Explanations,
  about: Subject,
  period: Size,
  from: DonorId,
  to: DonorId,
  to_has_gift: Bool,
) -> Explanation? {
  if about.period != period { return given.get(about) }
  source: Finding = match about.finding {
    :over_limit(donor, _) | :undisclosed(donor) if donor == from => return none
    :over_limit(donor, net) if donor == to => :over_limit(from, net)
    :undisclosed(donor) if donor == to => :undisclosed(from)
    else => return given.get(about)
  }

  (own, moved) = (given.get(about), given.get(Subject { period, finding: source }))
  if to_has_gift { own else moved } else { moved else own }
}

// Where both ids have one for a warning, `to` keeps its own only if it has a gift. Without one, its
// own was written about gifts that have since gone.
pub fn follow_rename(
  edit all: Explanations,
  period: Size,
  from: DonorId,
  to: DonorId,
  to_has_gift: Bool,
) {
  proved require from != to
  claim every about: Subject {
    all.get(about) == once_renamed(old all, about, period, from, to, to_has_gift)
  }

  var moved = Explanations()
  for about, given in all {
    // `moved` has, under its new subject, each explanation so far that has to move.
    invariant every each: Subject {
      moved.get(each)
        == if source_of(each, period, from, to) is some(source)
            and not (to_has_gift and all.has(each))
            and not _rest.has(source) {
              all.get(source)
            } else {
              none
            }
    }

    if about.renamed(period, from, to) is some(renamed) and not (to_has_gift and all.has(renamed)) {
      moved[renamed] = given
    }
  }

  all.retain((about, _) => about.renamed(period, from, to) is none)
  for about, given in moved { all[about] = given }
}

// The warning about `from` that the rename turns into `about`, if there is one. Renaming `to` back
// to `from` undoes just that step, which is why the ids are reversed.
spec fn source_of(about: Subject, period: Size, from: DonorId, to: DonorId) -> Subject? {
  about.renamed(period, to, from)
}
