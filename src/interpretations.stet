// Lists every way to read a file.
import ./hints { Grid, Hints, WideRange }
import ./joinings { find_joinings }
import ./layouts { Layout }
import ./records { Record }
import ./steps { Grouping, Pattern, find_groupings, is_grouping_of }
import ./trials { Finding, Trial }

pub data Interpretation {
  layout: Layout,
  grids: List<Grid>,                // There's one for each size of field in the file.
  ranges: Frozen<List<WideRange>>,  // These are widened for the layout, whose groups share them.
  grouping: Grouping,
  findings: [Finding],
}

pub fn Interpretation.grid_of(self, record: Record) -> Grid? {
  @grids.first_where(grid => @layout.fills(grid, record))
}

// A record has a grid just when it's the size of one of the candidates.
pub spec fn Interpretation.has_grids_for_fields(self, hints: Hints) -> Bool {
  opaque
  every finding in @findings {
    (@grid_of(finding.record) is not none)
      == hints.grids.any(grid => @layout.fills(grid, finding.record))
  }
}

pub spec fn Interpretation.has_ranges_from(self, hints: Hints) -> Bool {
  opaque
  identical(@ranges[..], hints.wide_ranges(@layout.format)[..])
}

fn Interpretation.name_parts(self) -> List<Text> {
  [@layout.text()] + @grids.map(grid => grid.text()) + [@grouping.pattern.text()]
}

pub fn Interpretation.name(self) -> Text { @name_parts().join("/") }

// A choice is any of the parts of a name, with slashes between them.
pub fn Interpretation.matches(self, choice: Str?) -> Bool {
  wanted = choice else return true
  parts = @name_parts()
  wanted.split('/').all(part => parts.has(part))
}

// A file can't tell grids apart if they have equally many cells, so each combination is an option.
fn grid_options(layout: Layout, findings: [Finding], candidates: [Grid]) -> List<List<Grid>> {
  claim every grids in result {
    every finding in findings {
      grids.any(grid => layout.fills(grid, finding.record))
        == candidates.any(grid => layout.fills(grid, finding.record))
    }
  }

  var rivals_by_cells = Map<Size, List<Grid>>()
  for done, grid in candidates {
    invariant every cells, rivals in rivals_by_cells {
      every rival in rivals { rival.cells == cells and candidates.has(rival) }
    }

    invariant every one in candidates[..done] {
      every finding in findings {
        if layout.fills(one, finding.record) { rivals_by_cells.has(one.cells) }
      }
    }

    if findings.any(finding => layout.fills(grid, finding.record)) {
      rivals_by_cells.get_or_insert(grid.cells, []).push_unique(grid)
    }
  }

  var options: List<List<Grid>> = [[]]
  for _, rivals in rivals_by_cells {
    invariant every grids in options {
      every grid in grids { candidates.has(grid) }
    }

    invariant every grids in options {
      every cells, _ in rivals_by_cells {
        _rest.has(cells) or any grid in grids { grid.cells == cells }
      }
    }

    options = options.flat_map(grids => rivals.map(grid => grids + [grid]))
  }

  options
}

// If the user gave a pattern, it takes the place of the search for one.
fn groupings_for(findings: [Finding], ranges: [WideRange], given: Pattern?) -> List<Grouping> {
  claim every grouping in result {
    is_grouping_of(grouping, findings) and (given is none or given == grouping.pattern)
  }

  // Joining steps only adds to the list.
  claim if given is none { find_groupings(findings, ranges).is_prefix_of(result) }

  if given is some(pattern) { return [pattern.follow(findings, ranges) else return []] }

  found = find_groupings(findings, ranges)
  found + find_joinings(found, findings, ranges)
}

spec fn lists(
  found: [Interpretation],
  layout: Layout,
  grids: [Grid],
  groupings: [Grouping],
) -> Bool {
  every grouping in groupings {
    any one in found {
      one.layout == layout and one.grids == grids and one.grouping == grouping
    }
  }
}

pub fn interpret(trials: [Trial], hints: Hints, given: Pattern?) -> List<Interpretation> {
  claim every one in result { is_grouping_of(one.grouping, one.findings) }
  claim every one in result { given is none or given == one.grouping.pattern }
  claim every one in result {
    any trial in trials {
      trial.layout == one.layout
        and trial.verdict is :fits(findings)
        and identical(findings[..], one.findings)
    }
  }

  claim every one in result { one.has_grids_for_fields(hints) }
  claim every one in result { one.has_ranges_from(hints) }

  // Each layout that fits is listed with every choice of grids and every group that was found.
  claim every trial in trials {
    if trial.verdict is :fits(findings) {
      every grids in grid_options(trial.layout, findings, hints.grids) {
        lists(
          result,
          trial.layout,
          grids,
          groupings_for(findings, hints.wide_ranges(trial.layout.format), given),
        )
      }
    }
  }

  var found = List<Interpretation>()
  for trial in trials {
    :fits(findings) = trial.verdict else continue
    found.append(interpret_layout(trial.layout, findings, hints, given))
  }

  found
}

fn interpret_layout(
  layout: Layout,
  findings: [Finding],
  hints: Hints,
  given: Pattern?,
) -> List<Interpretation> {
  from findings
  claim every one in result {
    one.layout == layout
      and identical(findings, one.findings)
      and is_grouping_of(one.grouping, one.findings)
      and (given is none or given == one.grouping.pattern)
      and one.has_grids_for_fields(hints)
      and one.has_ranges_from(hints)
  }

  claim every grids in grid_options(layout, findings, hints.grids) {
    lists(result, layout, grids, groupings_for(findings, hints.wide_ranges(layout.format), given))
  }

  ranges = Frozen.of(hints.wide_ranges(layout.format))
  groupings = groupings_for(findings, ranges, given)
  var found = List<Interpretation>()
  for grids in grid_options(layout, findings, hints.grids) {
    for grouping in groupings {
      found.push(Interpretation { layout, grids, ranges, grouping, findings })
    }
  }

  found
}
