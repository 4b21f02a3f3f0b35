// The terms in which damage.stet's claims are stated.
part of damage

// Whether the school's own answers clear a block: it sent the master's checksum for a group that
// includes the block.
spec fn is_cleared_by_school(block: Size, ours: [u64]) -> Bool {
  block < ours.size and any read_answers(_, layer) returned answers {
    layer.group_of(block) is some(group)
      and answers.get(group) == checksum(layer, group, ours, ours.size)
  }
}

// Whether each answer that isn't the master's checksum has a block that's due in its group.
spec fn explains_every_answer(comparable_due: [Bool], ours: [u64]) -> Bool {
  every read_answers(_, layer) returned answers {
    every group, answer in answers {
      answer == checksum(layer, group, ours, ours.size) or has_member(layer, group, comparable_due)
    }
  }
}

spec fn is_finding_for(finding: Finding, layer: Layer, answers: [u32], ours: [u64]) -> Bool {
  opaque
  finding.layer == layer
    and answers.size == finding.matched.size
    and every group, matched in finding.matched {
      matched == (answers[group] == checksum(layer, group, ours, ours.size))
    }
}

// Whether the findings are those of the school's answers, with none made up and none left out.
spec fn are_the_answers(findings: [Finding], ours: [u64]) -> Bool {
  (every finding in findings {
    any read_answers(_, layer) returned answers { is_finding_for(finding, layer, answers, ours) }
  })
    and every read_answers(_, layer) returned answers {
      any finding in findings { is_finding_for(finding, layer, answers, ours) }
    }
}
