// The diagnostics, which point at the brackets that have no partner.

part of token_trees

pub type Diagnostic =
  | unclosed(Size)          // The opener at this position has no closer.
  | stray(Size)             // The closer at this position closes nothing.
  | mismatched(Size, Size)  // This opener's group ends at this closer, which is of another kind.

// Returns the position of the bracket that it's about, or of the opener if there are two.
pub fn Diagnostic.position(self) -> Size {
  match self {
    :unclosed(at) | :stray(at) | :mismatched(at, _) => at
  }
}

Diagnostic is Shown {
  fn text(self) -> Text {
    match self {
      :unclosed(open) => "the opener at token {open} is never closed"
      :stray(close) => "the closer at token {close} closes nothing"
      :mismatched(open, close) =>
        "the opener at token {open} doesn't match the closer at token {close}"
    }
  }
}

fn diagnose(links: [Link]) -> List<Diagnostic> {
  proved require is_well_nested(links, links.size)

  claim result.size == links.count(link => is_fault(link))
  claim has_no_repeats(result)
  claim is_in_order(result) and every diagnostic in result { diagnostic.is_true_of(links) }
  claim every at, link in links {
    if is_fault(link) {
      any diagnostic in result { diagnostic.position() == at }
    }
  }

  claim every at, link in links {
    result.any(diagnostic => diagnostic.points_at(at)) == (is_fault(link) or link is :misfit(_))
  }

  var diagnostics = List<Diagnostic>()
  for at, link in links {
    invariant every diagnostic in diagnostics {
      diagnostic.position() < at and diagnostic.is_true_of(links)
    }

    match link {
      :opener(:unclosed, _) => diagnostics.push(:unclosed(at))
      :opener(:mismatched, end) => diagnostics.push(:mismatched(at, end - 1))
      :stray => diagnostics.push(:stray(at))
      :opener(:closed, _) | :closer(_) | :misfit(_) | :ordinary => {}
    }
  }

  diagnostics
}

spec fn Diagnostic.points_at(self, position: Int) -> Bool {
  match self {
    :unclosed(at) | :stray(at) => position == at
    :mismatched(open, close) => position == open or position == close
  }
}

spec fn Diagnostic.overlaps(self, other: Diagnostic) -> Bool {
  match self {
    :unclosed(at) | :stray(at) => other.points_at(at)
    :mismatched(open, close) => other.points_at(open) or other.points_at(close)
  }
}

spec fn Diagnostic.is_true_of(self, links: [Link]) -> Bool {
  match self {
    :unclosed(open) => links.get(open) is some(:opener(:unclosed, _))
    :stray(close) => links.get(close) is some(:stray)
    :mismatched(open, close) =>
      links.get(open) is some(:opener(:mismatched, end)) and end == close + 1
  }
}

spec fn is_in_order(diagnostics: [Diagnostic]) -> Bool {
  every i in 1..diagnostics.size { diagnostics[i - 1].position() < diagnostics[i].position() }
}

// Whether no token is pointed at by two diagnostics.
spec fn has_no_repeats(diagnostics: [Diagnostic]) -> Bool {
  every j in 0..diagnostics.size {
    every i in 0..j { not diagnostics[i].overlaps(diagnostics[j]) }
  }
}
