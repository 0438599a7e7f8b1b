// A source file, together with the evidence about it.
import codec
import sha256
import ./descriptions { Description }
import ./hints { Hints }
import ./interpretations { Interpretation }
import ./kept_numbers { KeptNumber, find_kept_numbers }
import ./layouts { Layout }
import ./ledger { Ledger, account, has_true_roles }
import ./near_misses { NearMiss, find_near_miss }
import ./steps { is_grouping_of }
import ./trials { Trial, are_findings_of, try_layouts }

pub data Survey {
  file_name: Str,
  source: [u8],
  sha256: Text,
  hints: Hints,
  description: Description?,
  trials: List<Trial>,
  kept: Map<Layout, List<KeptNumber>>,  // There's an entry for each layout that fits.
  near_misses: List<NearMiss>,
}

pub fn Survey.new(
  file_name: Str,
  source: [u8],
  hints: Hints,
  description: Description? = none,
) -> Survey {
  from file_name, source
  claim result.source == source
  claim identical(result.hints, hints) and identical(result.description, description)
  claim identical(result.trials, try_layouts(result.source, result.hints))
  claim every trial in result.trials {
    if trial.verdict is :fits(findings) {
      are_findings_of(findings, result.source, trial.layout, result.hints)
    }
  }

  claim every trial in result.trials {
    if find_near_miss(source, trial, hints) is some(found) {
      any one in result.near_misses { identical(one, found) }
    }
  }

  trials = try_layouts(source, hints)
  var kept = Map<Layout, List<KeptNumber>>()
  for trial in trials {
    :fits(findings) = trial.verdict else continue
    kept[trial.layout] = find_kept_numbers(source, trial.layout, findings, hints)
  }

  near_misses = trials.filter_map(trial => find_near_miss(source, trial, hints))
  Survey {
    file_name,
    source,
    sha256: codec.hex(sha256.sha256(source)),
    hints,
    description,
    trials,
    kept,
    near_misses,
  }
}

pub fn Survey.given_names(self) -> Set<Text> { @description?.names else Set() }

// The interpretation's records, fields and steps are really in this source, under its layout.
pub spec fn Survey.supports(self, interpretation: Interpretation) -> Bool {
  opaque
  are_findings_of(interpretation.findings, @source, interpretation.layout, @hints)
    and is_grouping_of(interpretation.grouping, interpretation.findings)
    and interpretation.has_grids_for_fields(@hints)
    and interpretation.has_ranges_from(@hints)
}

// An interpretation that's built on one of the survey's trials is supported by it.
pub proof fn supports_what_fits(survey: Survey, interpretation: Interpretation) {
  require every trial in survey.trials {
    if trial.verdict is :fits(findings) {
      are_findings_of(findings, survey.source, trial.layout, survey.hints)
    }
  }

  require any trial in survey.trials {
    trial.layout == interpretation.layout
      and trial.verdict is :fits(findings)
      and identical(findings[..], interpretation.findings)
  }

  require is_grouping_of(interpretation.grouping, interpretation.findings),
    interpretation.has_grids_for_fields(survey.hints),
    interpretation.has_ranges_from(survey.hints)
  claim survey.supports(interpretation)
}

pub fn Survey.ledger(self, interpretation: Interpretation) -> Ledger {
  claim result.size == @source.size
  claim if @supports(interpretation) {
    has_true_roles(result.spans, interpretation.layout.framing, interpretation.findings)
  }

  account(@source.size, interpretation.layout.framing, interpretation.findings)
}

// Returns the bytes that follow the last record.
pub fn Survey.tail(self, interpretation: Interpretation) -> [u8] {
  last = interpretation.findings.last() else panic("an interpretation has at least one field")
  @source[interpretation.layout.framing.end_of([last.record])..]
}
